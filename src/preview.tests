import random
import ./random_play

// The edges that the outline would list with no fits.
fn without_fits(game: Game) -> List<OpenEdge> {
  random_play.whole_outline(game.board()).filter((_, fits) => fits.is_empty()).keys()
}

test "in random games with lifts, a preview says just what the move then does" (seed: u32) {
  set_time_limit(120s)
  var rng = random.new(seed)
  var game = Game(random_play.spoilable_design(edit rng), 1)
  game.join("ann")
  for turn in 0..20 {
    move = random_play.listed_move(edit rng, game.board()) else break
    preview = Preview(game, move)
    dead_ends = without_fits(game).map(edge => (edge.segment.from, edge.segment.to))

    expect game.lay("ann", move, move.cut(), Moment.epoch() + 24h * turn) == preview.closed_rings
    dead = without_fits(game)
    expect preview.dead_edges
      == dead.filter(edge => not dead_ends.has((edge.segment.from, edge.segment.to)))
    expect preview.picture == picture.draw(game)

    if rng.below(2) == 0 and rng.choice(dead)?.tile is some(number) {
      game.lift("ann", number) catch :tile_set {}
    }
  }
}
