import random
import tasks
import ./geometry/drawn { one_of }
import ./geometry/shapes { rectangle }
import ./model { Model }
import ./preview { Preview }
import ./random_play
import ./samples {
  blue, blue_and_green, chevrons, green, honey, plain_design, red, ring_around_tile_1,
  stars_and_dominoes, stars_in_two_colors, white,
}

const white_star = Cut { piece: "star", color: "white" }
const red_star = Cut { piece: "star", color: "red" }

fn day(number: Int) -> Moment { Moment.epoch() + 24h * number }

// Each player holds one white star, and the frame is three by three.
fn started(members: [Str]) -> Game {
  var game = Game(plain_design(rectangle(3, 3)), members.size)
  for member in members { game.join(member) }
  game
}

test "play begins when the seats are full, and goes by turns" {
  var game = Game(plain_design(rectangle(3, 3)), 2)
  game.join("ann")
  expect game.join("ann") fails :already_seated
  expect game.pass("ann", none, day(0)) fails :not_started
  game.join("bo")
  expect game.join("cy") fails :not_waiting
  expect game.lay("bo", white("star", 0, 0), white_star, day(0)) fails :not_your_turn
  expect game.lay("cy", white("star", 0, 0), white_star, day(0)) fails :not_playing
  _ = game.lay("ann", white("star", 0, 0), white_star, day(0))
  expect game.stage == :turn_of(1)
}

test "a replacement takes exactly a day to cut" {
  var game = started(["ann"])
  expect game.lay("ann", red("star", 0, 0), white_star, day(0)) fails :not_in_tray
  expect game.lay(
    "ann",
    white("star", 0, 0),
    Cut { piece: "star", color: "gold" },
    day(0),
  ) fails :order_not_offered
  _ = game.lay("ann", white("star", 0, 0), red_star, day(0))
  expect game.lay("ann", red("star", 1, 0), white_star, day(1) - 1ms) fails :being_cut(_)
  _ = game.lay("ann", red("star", 1, 0), white_star, day(1))
}

test "a piece can be swapped on a pass, and that takes a day too" {
  var game = started(["ann"])
  game.pass("ann", Swap { give: white_star, order: red_star }, day(0))
  expect game.players[0].tray == [Held { cut: red_star, ready_at: day(1) }]
}

test "whoever closes the ring wins when the frame is full" {
  var game = started(["ann", "bo"])
  for move in 0..9 {
    expect game.winners().is_empty()
    closed =
      game.lay(["ann", "bo"][move % 2], white("star", move % 3, move / 3), white_star, day(move))
    expect closed == if move == 8 { [4] } else { [] }
  }

  expect game.stage == :over(:frame_full) and game.winners() == [0]
  expect game.pass("bo", none, day(9)) fails :game_over
}

test "the game ends when everyone has passed twice since the last piece" {
  var game = started(["ann", "bo"])
  for member in ["ann", "bo", "ann"] { game.pass(member, none, day(0)) }
  _ = game.lay("bo", white("star", 0, 0), white_star, day(0))
  for member in ["ann", "bo", "ann", "bo"] { game.pass(member, none, day(0)) }
  expect game.stage == :over(:all_passed) and game.winners().is_empty()
}

test "a player who leaves is skipped" {
  var game = started(["ann", "bo", "cy"])
  game.leave("bo")
  expect game.stage == :turn_of(0)
  game.leave("ann")
  expect game.stage == :turn_of(2)
  game.pass("cy", none, day(0))
  expect game.stage == :turn_of(2)
  game.leave("cy")
  expect game.stage == :over(:all_left)
}

test "leaving before the start frees the seat" {
  var game = Game(plain_design(rectangle(3, 3)), 2)
  game.join("ann")
  game.leave("ann")
  game.join("bo")
  expect game.stage == :waiting and game.seat_of("bo") == 0
}

test "a tie is shared, and a player who left can't win" {
  var game = Game(plain_design(rectangle(5, 3)), 3)
  members = ["ann", "bo", "cy"]
  for member in members { game.join(member) }
  for move in 0..15 {
    if move == 14 and each(true, false) { game.leave("ann") }
    _ = game.lay(members[move % 3], white("star", move % 5, move / 5), white_star, day(move))
  }

  expect game.winners() == if game.players[0].has_left { [1, 2] } else { [0, 1, 2] }
}

test "a game ends at its thousandth piece" {
  var game = Game(plain_design(rectangle(40, 40)), 1)
  game.join("ann")
  game.laid = List.filled_by(998, i => Laid { placement: white("star", i % 40, i / 40), seat: 0 })
  _ = game.lay("ann", white("star", 38, 24), white_star, day(0))
  expect game.stage == :turn_of(0)
  _ = game.lay("ann", white("star", 39, 24), white_star, day(1))
  expect game.stage == :over(:tile_limit)
}

// Ann lays these in a game of her own.
fn played_alone(placements: [Placement], design: Design = stars_and_dominoes()) -> Game {
  var game = Game(design, 1)
  game.join("ann")
  for placement in placements { _ = game.lay("ann", placement, placement.cut(), day(0)) }
  game
}

test "tile 0 can be lifted if a player laid it, and a tile that's left touching nothing stays" {
  var game = played_alone(
    [blue("domino", 1, 0, 90), honey("star", 1, 1), blue("domino", 2, 0)],
    Design { ..stars_and_dominoes(), first_tile: none },
  )

  game.lift("ann", 0)
  expect game.board().tiles.map(tile => tile.number) == [1, 2] and game.version() == 4
  expect outline.open_edges(game.board()).count(edge => edge.tile == 1) == 4
  expect game.lift("ann", each(0, 3, -1, Int.max_value())) fails :no_such_tile
}

test "a player's star is set once its ring has scored, and so is all that touches it" {
  var game = played_alone(ring_around_tile_1(), Design { ..stars_and_dominoes(), first_tile: none })
  expect game.rings.closers.has(1)
  expect game.lift("ann", each(0..5)) fails :tile_set
}

test "a lift needs a seat, and a game in play" {
  var game = Game(stars_and_dominoes(), 2)
  game.join("ann")
  expect game.lift("bo", 9) fails :not_playing
  expect game.lift("ann", 9) fails :not_started
}

test "lifted pieces count toward the thousand" {
  var game = started(["ann"])
  game.laid = List.filled(999, Laid { placement: white("star", 0, 0), seat: 0, lifted_by: 0 })
  _ = game.lay("ann", white("star", 0, 0), white_star, day(0))
  expect game.stage == :over(:tile_limit) and game.version() == 1999
}

test "the thousandth piece can be previewed, or the one before it lifted" {
  set_time_limit(120s)
  var game =
    played_alone([], Design { ..stars_and_dominoes(), frame: rectangle(82, 40), first_tile: none })
  game.laid =
    List.filled_by(999, i => Laid { placement: blue("domino", 2 * (i % 40), i / 40), seat: 0 })
  game.laid[997].placement = honey("star", 0, 39)
  game.laid[998].placement = honey("star", 2, 39)
  tried = Preview(game, blue("domino", 0, 38))
  expect tried.dead_edges.map(edge => edge.tile) == [some(999), some(998), some(997), none]
  expect tried.picture.count("</text>") == 1000

  game.laid[996].placement = blue("domino", 0, 38)
  game.lift("ann", 998)
  expect game.stage == :turn_of(0) and game.board().tiles.size == 998
}

fn stacked_chevrons(rise: Int, count: Size) -> Game {
  var game = played_alone([], chevrons(rise))
  game.laid = List.filled_by(count, i => Laid { placement: blue("V", 0, 2 * i), seat: 0 })
  game
}

// A test counts CPU time in steps, so the limit means the same on any machine. The built program
// takes about a tenth of what's counted.
fn preview_within(cpu: Duration, game: Game, move: Placement) -> Preview {
  tasks.isolated(limits: tasks.Limits { cpu: :total(cpu) }, () => Preview(game, move))
}

test "a stack of 990 chevrons has a preview in time, with its picture and dead edges" {
  set_time_limit(10m)
  tried = preview_within(2m, stacked_chevrons(rise: 50, count: 990), blue("V", 0, 1980))
  expect tried.picture.count("</text>") == 991

  // Two chevrons shut in five square holes, and a channel with eight sides.
  expect tried.dead_edges.size == 28
}

test "however deeply tiles are nested, a preview takes a fixed time for each, and is right" (
  seed: u32,
) {
  set_time_limit(5m)
  var rng = random.new(seed)
  (rise, count) = (1 + rng.below(400), 1 + rng.below(8))
  var game = stacked_chevrons(rise, count)
  rng.shuffle(edit game.laid)
  rng.shuffle(edit game.design.pieces)
  tried = preview_within(120ms * (count + 2), game, blue("V", 0, 2 * count))

  (before, after) =
    (random_play.whole_outline(game.board()), random_play.whole_outline(tried.board))
  expect tried.dead_edges
    == after.filter((edge, fits) => fits.is_empty() and before.get(edge)?.size != 0).keys()
}

test "an exchange lifts a tile and lays its like, from the tray" {
  var game = played_alone([blue("domino", 3, 0, 90)], blue_and_green())
  game.exchange("ann", 1, "green", none, day(5))
  expect game.laid[1..] == [
    Laid { placement: blue("domino", 3, 0, 90), seat: 0, lifted_by: 0 },
    Laid { placement: green("domino", 3, 0, 90), seat: 0 },
  ]

  expect game.players[0].tray[2] == Held { cut: green("domino", 0, 0).cut(), ready_at: day(6) }
  expect game.exchange(
    "ann",
    each(1, 3, -1, Int.max_value()),
    "blue",
    none,
    day(5),
  ) fails :no_such_tile
}

test "an exchange needs a seat, and a game in play" {
  var game = Game(blue_and_green(), 2)
  game.join("ann")
  expect game.exchange("bo", 9, "green", none, day(0)) fails :not_playing
  expect game.exchange("ann", 9, "green", none, day(0)) fails :not_started
}

test "an exchange that breaks several rules is refused for the first" {
  var game = played_alone(
    [blue("domino", 0, 0), green("domino", 3, 0, 90), blue("domino", 3, 3, 180)],
    blue_and_green(),
  )
  vase = Cut { piece: "vase", color: "gold" }
  expect game.exchange("ann", 0, "honey", vase, day(0)) fails :not_your_tile
  expect game.exchange("ann", 1, "blue", vase, day(0)) fails :same_color
  expect game.exchange("ann", 2, "gold", vase, day(0)) fails :not_in_tray
  expect game.exchange("ann", 2, "blue", vase, day(1) - 1ms) fails :being_cut(_)
  expect game.exchange("ann", 2, "blue", vase, day(1)) fails :order_not_offered
  expect game.exchange("ann", 2, "blue", none, day(1)) fails :colors_clash(1)
}

test "the new color may be kept apart from the old one, or from a tile that it meets at a point" {
  design = Design { ..blue_and_green(), keep_apart: [("blue", "green")] }
  var game = played_alone([blue("domino", 0, 0), blue("domino", 2, 1)], design)
  expect game.exchange("ann", 1, "green", none, day(0)) succeeds
}

test "tile 0 can be exchanged if the player laid it" {
  var game = played_alone([blue("domino", 0, 0)], Design { ..blue_and_green(), first_tile: none })
  expect game.exchange("ann", 0, "green", none, day(0)) succeeds
}

test "an exchange that brings the thousandth piece ends the game" {
  var game = played_alone([], Design { ..plain_design(rectangle(40, 40)), tray: [red_star] })
  game.laid = List.filled_by(998, i => Laid { placement: white("star", i % 40, i / 40), seat: 0 })
  game.exchange("ann", 0, "red", none, day(0))
  expect game.stage == :turn_of(0)
  game.exchange("ann", 500, "red", none, day(1))
  expect game.stage == :over(:tile_limit) and game.board().tiles.size == 998
}

// Bo has laid tile 1, a star that also comes in green, and Ann has closed its ring.
fn with_scored_star() -> Game {
  var game = Game(stars_in_two_colors(), 2)
  for member in ["ann", "bo"] { game.join(member) }
  for turn, move in ring_around_tile_1() {
    _ = game.lay(["ann", "bo"][turn % 2], move, move.cut(), day(0))
  }

  game
}

test "a ring follows its star through exchanges, and neither scores again nor can be broken" {
  var game = with_scored_star()
  game.exchange("bo", 1, "green", none, day(0))
  game.exchange("ann", 0, "honey", none, day(0))
  game.exchange("bo", 5, "honey", none, day(0))
  expect game.lay("ann", honey("star", 3, 1), honey("star", 0, 0).cut(), day(0)).is_empty()
  expect game.rings.closers.keys() == [7] and game.rings.score(0) == 1
  expect game.lift("bo", each(2, 6, 7)) fails :tile_set
}

test "in a game's history, a ring moves only to the tile that took its star's place" {
  before = with_scored_star()
  var after = copy before
  after.exchange("bo", 1, "green", none, day(0))
  expect after.continues(before) and not before.continues(after)

  match each(0..4) {
    0 => after.laid[1].lifted_by = none
    1 => after.laid[5].placement = honey("star", 3, 3)
    2 => after.rings = Rings()
    else => {
      after.rings = Rings()
      expect after.rings.award(after.board(), seat: 1) == [5]
    }
  }

  expect not after.continues(before)
}

type Apprentice = ann | bo | cy
type Action = lay | pass | leave(Apprentice)
type Actions = List<Action> where it.size <= 40

test "turns go round, and the game ends, as a plain queue says" (actions: Actions) {
  var queue: List<Text> = ["ann", "bo", "cy"], game = started(["ann", "bo", "cy"])
  var passers = List<Text>(), tiles = 0
  for action in actions {
    mover = copy queue[0]
    match action {
      :lay => {
        _ = game.lay(mover, white("star", tiles % 3, tiles / 3), white_star, day(tiles))
        tiles += 1
        passers.clear()
        queue = queue[1..] + [mover]
      }
      :pass => {
        game.pass(mover, none, day(tiles))
        passers.push(mover)
        queue = queue[1..] + [mover]
      }
      :leave(leaver) => {
        game.leave(leaver.name)
        queue.retain(member => member != leaver.name)
      }
    }

    expected: Stage = if tiles == 9 {
      :over(:frame_full)
    } else if queue.is_empty() {
      :over(:all_left)
    } else if queue.all(member => passers.count(passer => passer == member) >= 2) {
      :over(:all_passed)
    } else {
      :turn_of(Int(Apprentice.from_name(queue[0]) else panic("only apprentices play")))
    }

    expect game.stage == expected
    if game.is_over() { break }
  }
}

// The test's own record of the board, in which a lifted piece is simply forgotten.
data Ledger { design: Design, tiles: List<(Size, Placement)>, scored: List<Size> = [] }

fn Ledger.model(self) -> Model { Model(@design, @tiles.map(((_, placement)) => placement)) }

fn Ledger.ringed_stars(self) -> List<Size> {
  @model().ringed_stars().map(position => @tiles[position].0)
}

fn Ledger.lift_refusal(self, number: Int) -> Refusal? {
  position = @tiles.find_where(tile => tile.0 == number) else return :no_such_tile
  model = @model()
  is_in_ring = any other, tile in model.tiles {
    @scored.has(@tiles[other].0) and tile.touches(model.tiles[position])
  }

  if is_in_ring or (number == 0 and @design.first_tile is not none) { return :tile_set }
  if model.has_dead_edge(position) { none } else { :no_dead_edge }
}

fn try_lift(edit game: Game, number: Int) -> Refusal? {
  game.lift("ann", number) catch refusal { return refusal }
  none
}

// The first tile is the likeliest to be ringed, so it counts as Ann's, and she can exchange it.
fn begun_by_ann(design: Design) -> Game {
  var game = Game(Design { ..design, first_tile: none }, 1)
  if design.first_tile is some(placement) { game.laid.push(Laid { placement, seat: 0 }) }
  game
}

// Tries to exchange one of Ann's tiles, while all of her tray is ready.
fn Ledger.check_exchange(edit self, edit game: Game, position: Size, color: Name, now: Moment) {
  (number, placement) = @tiles[position]
  (successor, recolored) = (game.laid.size, Placement { ..placement, color })
  others = @tiles.filter(tile => tile.0 != number)
  model = Model(@design, others.map(tile => tile.1))
  clash = model.tiles.find_where(other => model.clash(model.tile_for(recolored), other))
  if number == 0 and @design.first_tile is not none {
    expect game.exchange("ann", number, color, none, now) fails :not_your_tile
  } else if placement.color == color {
    expect game.exchange("ann", number, color, none, now) fails :same_color
  } else if clash is some(other) {
    game.exchange("ann", number, color, none, now) catch :colors_clash(neighbor) {
      expect neighbor == others[other].0
      return
    }

    panic("colors that clash were accepted")
  } else {
    game.exchange("ann", number, color, none, now)
    @tiles = others + [(successor, recolored)]
    @scored = @scored.map(scored => if scored == number { successor } else { scored })
  }
}

test "in random games, lifts, exchanges and rings are the model's, and no scored ring is broken" (
  seed: u32,
) {
  set_time_limit(5m)
  var rng = random.new(seed)
  design = random_play.spoilable_design(edit rng)
  var game = each(Game(design, 1), begun_by_ann(random_play.with_green(edit rng, design)))
  var ledger = Ledger {
    design: game.design,
    tiles: game.laid.map(first => (Size(0), first.placement)),
  }

  game.join("ann")
  for turn in 0..20 {
    if random_play.listed_move(edit rng, game.board()) is some(move) {
      model = ledger.model()
      expect model.misfit(model.tile_for(move)) is none
      ledger.tiles.push((game.laid.size, move))
      closed = game.lay("ann", move, move.cut(), day(2 * turn))
      expect closed == ledger.ringed_stars().filter(number => not ledger.scored.has(number))
      ledger.scored += closed
      if game.is_over() { break }
    }

    if not ledger.tiles.is_empty() {
      // Scored stars are few, so the latest is tried half the time.
      latest = ledger.tiles.find_where(tile => ledger.scored.last() == tile.0)
      position = if latest is some(it) and rng.below(2) == 0 {
        it
      } else {
        rng.below(ledger.tiles.size)
      }

      piece = game.design.piece(ledger.tiles[position].1.piece) else panic("it's in the design")
      ledger.check_exchange(edit game, position, one_of(edit rng, piece.colors), day(2 * turn + 1))
    }

    for _ in 0..2 {
      number = rng.below(game.laid.size + 1)
      refusal = ledger.lift_refusal(number)
      expect try_lift(edit game, number) == refusal
      if refusal is none { ledger.tiles.retain(tile => tile.0 != number) }
    }

    expect game.board().tiles.map(tile => (tile.number, tile.placement)) == ledger.tiles
    expect ledger.ringed_stars() == ledger.scored.sorted()
  }
}
