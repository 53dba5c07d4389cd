// What a move would do to the board, whoever made it.
import ./board { Board, placements_decide }
import ./design { Cut }
import ./game { Game }
import ./outline { OpenEdge, is_dead, is_open }
import ./picture
import ./placement { Placement }
import ./rings { has_ring }

// `dead_edges` leaves out those that are dead already.
pub data Preview {
  board: Board,
  closed_rings: List<Size>,
  dead_edges: List<OpenEdge>,
  picture: Text,
}

// Fails with a Refusal outside play, or with the Misfit that the move would get.
pub fn Preview.new(game: Game, placement: Placement) -> Preview {
  claim succeeds == (game.stage is :turn_of(_) and game.board().accepts(placement))
  claim if succeeds and game.board() returns now {
    result.board.design == game.design
      and result.board.next_number == game.laid.size + 1
      and result.board.listing() == now.listing() + [(game.laid.size, placement)]
  }

  claim if succeeds {
    every star: Size {
      result.closed_rings.has(star)
        == (has_ring(result.board, star) and not game.rings.closers.has(star))
    }
  }

  claim if succeeds
      and game.board() returns now
      and outline.open_edges(now) returns earlier
      and outline.open_edges(result.board) returns later {
    every edge: OpenEdge {
      result.dead_edges.has(edge)
        == (later.has(edge)
          and is_dead(result.board, later, edge.segment)
          and not (is_open(earlier, edge.segment) and is_dead(now, earlier, edge.segment)))
    }
  }

  mover = game.mover()
  before = game.board()
  var after = copy before, scored = copy game.rings
  after.lay(placement)
  closed_rings = scored.award(after, mover)

  open_now = Set.of(outline.open_edges(before).map(edge => edge.segment))
  edges = outline.survey(after)
  unchanged = edges.dead.map(edge => edge.segment).filter(segment => open_now.has(segment))
  dead_now = outline.dead_among(before, unchanged)
  Preview {
    closed_rings,
    dead_edges: edges.dead.filter(edge => not dead_now.has(edge.segment)),
    picture: picture.of_board(after, scored, edges),
    board: after,
  }
}

// A move that's accepted has a preview, with the board that it makes and the rings that it closes.
// Nothing calls this.
pub fn foretells_the_move(
  edit game: Game,
  member: Str,
  placement: Placement,
  order: Cut,
  now: Moment,
) -> ProofOnly<Bool> fails nothing {
  claim result

  before = copy game
  closed = game.lay(member, placement, order, now) catch _ { return proof_only(true) }
  preview = Preview(before, placement) catch _ { return proof_only(false) }
  after = game.board()
  proof placements_decide(preview.board, after)
  proof_only(
    identical(preview.board, after)
      and every star: Size { preview.closed_rings.has(star) == closed.has(star) }
  )
}
