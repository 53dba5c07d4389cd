// The routes for a teacher's designs.
import json { Json }
import server/http { Created, Reply, Request, Response, SignedIn }
import server/private_rows { Private }
import server/verbs { Verbs }
import ./access
import ./board { Board, placements_decide }
import ./design { Design }
import ./game { Game }
import ./outline
import ./refusals
import ./state { database }

pub fn add_routes(edit router: http.Router<Text>) {
  // The largest design takes under half of this, even if it's indented and its names are all
  // escapes.
  router.with(http.Options { max_body: 1 << 20 }, group => {
    // allow(mass-assignment): a design is wholly its teacher's, and its owner is stored beside it.
    group.write("POST /designs", create)
  })

  router.read("GET /designs", list)
  router.read("GET /designs/:id", show)
  router.write("DELETE /designs/:id", delete)
}

data DesignSummary is Json { id: Text, name: Text }

fn create(caller: SignedIn<Text>, request: Request, design: Design) -> Response {
  request.compute(() => refuse_if_unplayable(design))
  database.write(request, caller, (state, tx) => {
    id = tx.new_id()
    state.designs.insert(access.writer_for(tx).key(id), Private(tx.user_id, design))
    Created(DesignSummary { id, name: design.name }).respond()
  })
}

fn refuse_if_unplayable(design: Design) {
  // No game begins with its frame full.
  claim if succeeds and design.first_tile is not none and Game(design, 1).board() returns start {
    not outline.is_full(start)
  }

  if design.fault() is some(fault) { fail refusals.of_design(fault) }
  if design.first_tile is some(placement) {
    var board = Board(design)
    board.lay_first(placement) catch misfit { fail refusals.of_first_tile(misfit) }
    if outline.is_full(board) { fail refusals.of_full_frame() }

    // A game's first board has the same placement as this one, so it isn't full either.
    prove every start: Board {
      if Game(design, 1).is_played_on(start) { identical(start, board) }
    } by {
      placements_decide(start, board)
    }
  }
}

data DesignList is Json { designs: List<DesignSummary> }

// The quota keeps this list short, so it has no pages.
fn list(caller: SignedIn<Text>, request: Request) -> DesignList {
  database.read(request, state => {
    viewer = access.viewer_for(caller)
    keys = state.designs.all().under(viewer.id()).keys()
    DesignList {
      designs: keys.map(((_, id)) => DesignSummary {
        id,
        name: access.design(state, viewer, id).name,
      }),
    }
  })
}

fn show(caller: SignedIn<Text>, request: Request, id: Str) -> Design {
  database.read(request, state => access.design(state, access.viewer_for(caller), id))
}

fn delete(caller: SignedIn<Text>, request: Request, id: Str) -> Response {
  database.write(request, caller, (state, tx) => {
    viewer = access.writer_for(tx)
    _ = access.design(state, viewer, id)  // This fails unless the viewer has such a design.
    state.designs.remove(viewer.key(id))
    http.empty(204)
  })
}
