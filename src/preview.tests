import random
import tasks
import ./game { day, played_alone, with_record }
import ./random_play
import ./samples { blue, chevrons }

// The edges that the outline would list with no fits.
fn without_fits(game: Game) -> List<OpenEdge> {
  random_play.whole_outline(game.board()).filter((_, fits) => fits.is_empty()).keys()
}

test "in random games with lifts, a preview says just what the move then does" (seed: u32) {
  set_time_limit(120s)
  var rng = random.new(seed)
  var game = played_alone(random_play.spoilable_design(edit rng))
  for turn in 0..20 {
    move = random_play.listed_move(edit rng, game.board()) else break
    preview = Preview(game, move)
    dead_ends = without_fits(game).map(edge => (edge.segment.from, edge.segment.to))

    expect game.lay("ann", move, move.cut(), day(turn)) == preview.closed_rings
    dead = without_fits(game)
    expect preview.dead_edges
      == dead.filter(edge => not dead_ends.has((edge.segment.from, edge.segment.to)))
    expect preview.picture == picture.draw(game)

    if rng.below(2) == 0 and rng.choice(dead)?.tile is some(number) {
      game.lift("ann", number) catch :tile_set {}
    }
  }
}

test "the thousandth piece can be previewed" {
  set_time_limit(120s)
  (design, placements) = samples.nearly_at_the_limit()
  tried = Preview(with_record(design, placements), blue("domino", 0, 38))
  expect tried.dead_edges.map(edge => edge.tile) == [some(999), some(998), some(997), none]
  expect tried.picture.count("</text>") == 1000
}

fn chevron_stack(count: Size) -> List<Placement> { List.filled_by(count, i => blue("V", 0, 2 * i)) }

// A test counts CPU time in steps, so the limit means the same on any machine. The built program
// takes about a tenth of what's counted.
fn preview_within(cpu: Duration, game: Game, move: Placement) -> Preview {
  tasks.isolated(limits: tasks.Limits { cpu: :total(cpu) }, () => Preview(game, move))
}

test "a stack of 990 chevrons has a preview in time, with its picture and dead edges" {
  set_time_limit(10m)
  game = with_record(chevrons(rise: 50), chevron_stack(990))
  tried = preview_within(2m, game, blue("V", 0, 1980))
  expect tried.picture.count("</text>") == 991

  // Two chevrons shut in five square holes, and a channel with eight sides.
  expect tried.dead_edges.size == 28
}

test "however deeply tiles are nested, a preview takes a fixed time for each, and is right" (
  seed: u32,
) {
  set_time_limit(5m)
  var rng = random.new(seed)
  (rise, count) = (1 + rng.below(400), 1 + rng.below(8))
  var design = chevrons(rise), stack = chevron_stack(count)
  rng.shuffle(edit stack)
  rng.shuffle(edit design.pieces)
  game = with_record(design, stack)
  tried = preview_within(120ms * (count + 2), game, blue("V", 0, 2 * count))

  (before, after) =
    (random_play.whole_outline(game.board()), random_play.whole_outline(tried.board))
  expect tried.dead_edges
    == after.filter((edge, fits) => fits.is_empty() and before.get(edge)?.size != 0).keys()
}
