// The routes for looking at a game's board, and at what could be laid on it.
import format
import json { Json }
import server/http { Request, Response, SignedIn }
import server/verbs { Verbs }
import ./access
import ./picture
import ./placement { Placement }
import ./preview { Preview }
import ./refusals
import ./state { database }
import ./views { OutlinePage, PreviewView }

pub fn add_routes(edit router: http.Router<Text>) {
  router.read("POST /games/:id/previews", show_preview)
  router.read("GET /games/:id/outline", show_outline)
  router.read("GET /games/:id/picture", show_picture)
}

// A placement, with room for an `order` that isn't looked at. Sharing `Move` in play.stet would
// change which fault is named in a body that has several, since a Flat field is read last.
data Previewing is Json { placement: format.Flat<Placement>, order: json.RawJson? }

fn show_preview(
  caller: SignedIn<Text>,
  request: Request,
  id: Str,
  asked: Previewing,
) -> PreviewView {
  database.read(request, state => {
    game = access.game(state, access.viewer_for(caller), id)
    views.preview(refusals.as_errors(() => Preview(game, asked.placement.value)))
  })
}

type PageSize = Int where 1 <= it <= 50
data Wanted is http.Query { from: Size = 0, limit: PageSize = 50 }

fn show_outline(caller: SignedIn<Text>, request: Request, id: Str, wanted: Wanted) -> OutlinePage {
  database.read(request, state => {
    views.outline_page(access.game(state, access.viewer_for(caller), id), wanted.from, wanted.limit)
  })
}

fn show_picture(caller: SignedIn<Text>, request: Request, id: Str) -> Response {
  svg = database.read(
    request,
    state => picture.draw(access.game(state, access.viewer_for(caller), id)),
  )
  http.bytes(200, "image/svg+xml", svg.into_bytes())
}
