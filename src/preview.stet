// What a move would do to the board, whoever made it.
import ./game { Game }
import ./outline { OpenEdge }
import ./picture
import ./placement { Placement }

// `dead_edges` leaves out those that are dead already.
pub data Preview { closed_rings: List<Size>, dead_edges: List<OpenEdge>, picture: Text }

// Fails with a Refusal outside play, or with the Misfit that the move would get.
pub fn Preview.new(game: Game, placement: Placement) -> Preview {
  mover = game.mover()
  before = game.board()
  var after = copy before, rings = copy game.rings
  after.lay(placement)
  closed_rings = rings.award(after, mover)

  open_now = Set.of(outline.open_edges(before).map(edge => edge.segment))
  edges = outline.survey(after)
  Preview {
    closed_rings,
    dead_edges: edges.dead.filter(
      edge => not (open_now.has(edge.segment) and outline.is_dead(before, edge.segment))
    ),
    picture: picture.of_board(after, rings, edges),
  }
}
