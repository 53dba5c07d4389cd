import ./geometry/shapes { rectangle }
import ./samples {
  blue, blue_and_green, green, honey, nth_square, plain_design, red, ring_around_tile_1,
  stars_and_dominoes, stars_in_two_colors, three_by_three, white,
}

const white_star = Cut { piece: "star", color: "white" }
const red_star = Cut { piece: "star", color: "red" }

pub fn day(number: Int) -> Moment { Moment.epoch() + 24h * number }

fn started(members: [Str], design: Design = three_by_three()) -> Game {
  var game = Game(design, members.size)
  for member in members { game.join(member) }
  game
}

// A game of one seat, in which the player has laid these on day 0.
pub fn played_alone(design: Design, placements: [Placement] = [], player: Str = "ann") -> Game {
  var game = started([player], design)
  for placement in placements { _ = game.lay(player, placement, placement.cut(), day(0)) }
  game
}

// A game of Ann's with just these in its record. They aren't judged, and take nothing from her
// tray.
pub fn with_record(design: Design, placements: [Placement]) -> Game {
  var game = played_alone(design)
  game.laid = placements.map(placement => Laid { placement, seat: 0 })
  game
}

test "play begins when the seats are full, and goes by turns" {
  var game = Game(three_by_three(), 2)
  game.join("ann")
  expect game.join("ann") fails :already_seated
  expect game.pass("ann", none, day(0)) fails :not_started
  game.join("bo")
  expect game.join("cy") fails :not_waiting
  expect game.lay("bo", white("star", 0, 0), white_star, day(0)) fails :not_your_turn
  expect game.lay("cy", white("star", 0, 0), white_star, day(0)) fails :not_playing
  _ = game.lay("ann", white("star", 0, 0), white_star, day(0))
  expect game.stage == :turn_of(1)
}

test "a replacement takes exactly a day to cut" {
  var game = started(["ann"])
  expect game.lay("ann", red("star", 0, 0), white_star, day(0)) fails :not_in_tray
  expect game.lay(
    "ann",
    white("star", 0, 0),
    Cut { piece: "star", color: "gold" },
    day(0),
  ) fails :order_not_offered
  _ = game.lay("ann", white("star", 0, 0), red_star, day(0))
  expect game.lay("ann", red("star", 1, 0), white_star, day(1) - 1ms) fails :being_cut(_)
  _ = game.lay("ann", red("star", 1, 0), white_star, day(1))
}

test "a piece can be swapped on a pass, and that takes a day too" {
  var game = started(["ann"])
  game.pass("ann", Swap { give: white_star, order: red_star }, day(0))
  expect game.players[0].tray == [Held { cut: red_star, ready_at: day(1) }]
}

test "whoever closes the ring wins when the frame is full" {
  var game = started(["ann", "bo"])
  for move in 0..9 {
    expect game.winners().is_empty()
    closed = game.lay(["ann", "bo"][move % 2], nth_square(move), white_star, day(move))
    expect closed == if move == 8 { [4] } else { [] }
  }

  expect game.stage == :over(:frame_full) and game.winners() == [0]
  expect game.pass("bo", none, day(9)) fails :game_over
}

test "the game ends when everyone has passed twice since the last piece" {
  var game = started(["ann", "bo"])
  for member in ["ann", "bo", "ann"] { game.pass(member, none, day(0)) }
  _ = game.lay("bo", white("star", 0, 0), white_star, day(0))
  for member in ["ann", "bo", "ann", "bo"] { game.pass(member, none, day(0)) }
  expect game.stage == :over(:all_passed) and game.winners().is_empty()
}

test "a player who leaves is skipped" {
  var game = started(["ann", "bo", "cy"])
  game.leave("bo")
  expect game.stage == :turn_of(0)
  game.leave("ann")
  expect game.stage == :turn_of(2)
  game.pass("cy", none, day(0))
  expect game.stage == :turn_of(2)
  game.leave("cy")
  expect game.stage == :over(:all_left)
}

test "leaving before the start frees the seat" {
  var game = Game(three_by_three(), 2)
  game.join("ann")
  game.leave("ann")
  game.join("bo")
  expect game.stage == :waiting and game.seat_of("bo") == 0
}

test "a tie is shared, and a player who left can't win" {
  members: List<Str> = ["ann", "bo", "cy"]
  var game = started(members, plain_design(rectangle(5, 3)))
  for move in 0..15 {
    if move == 14 and each(true, false) { game.leave("ann") }
    _ = game.lay(members[move % 3], white("star", move % 5, move / 5), white_star, day(move))
  }

  expect game.winners() == if game.players[0].has_left { [1, 2] } else { [0, 1, 2] }
}

test "a game ends at its thousandth piece" {
  rows = List.filled_by(998, i => white("star", i % 40, i / 40))
  var game = with_record(plain_design(rectangle(40, 40)), rows)
  _ = game.lay("ann", white("star", 38, 24), white_star, day(0))
  expect game.stage == :turn_of(0)
  _ = game.lay("ann", white("star", 39, 24), white_star, day(1))
  expect game.stage == :over(:tile_limit)
}

test "tile 0 can be lifted if a player laid it, and a tile that's left touching nothing stays" {
  var game = played_alone(Design { ..stars_and_dominoes(), first_tile: none }, [
    blue("domino", 1, 0, 90),
    honey("star", 1, 1),
    blue("domino", 2, 0),
  ])

  game.lift("ann", 0)
  expect game.board().tiles.map(tile => tile.number) == [1, 2] and game.version() == 4
  expect outline.open_edges(game.board()).count(edge => edge.tile == 1) == 4
  expect game.lift("ann", each(0, 3, -1, Int.max_value())) fails :no_such_tile
}

test "a player's star is set once its ring has scored, and so is all that touches it" {
  var game = played_alone(Design { ..stars_and_dominoes(), first_tile: none }, ring_around_tile_1())
  expect game.rings.closers.has(1)
  expect game.lift("ann", each(0..5)) fails :tile_set
}

test "a lift needs a seat, and a game in play" {
  var game = Game(stars_and_dominoes(), 2)
  game.join("ann")
  expect game.lift("bo", 9) fails :not_playing
  expect game.lift("ann", 9) fails :not_started
}

test "lifted pieces count toward the thousand" {
  var game = started(["ann"])
  game.laid = List.filled(999, Laid { placement: white("star", 0, 0), seat: 0, lifted_by: 0 })
  _ = game.lay("ann", white("star", 0, 0), white_star, day(0))
  expect game.stage == :over(:tile_limit) and game.version() == 1999
}

test "the piece before the thousandth can be lifted" {
  set_time_limit(120s)
  var (design, placements) = samples.nearly_at_the_limit()
  placements[996] = blue("domino", 0, 38)
  var game = with_record(design, placements)
  game.lift("ann", 998)
  expect game.stage == :turn_of(0) and game.board().tiles.size == 998
}

test "an exchange lifts a tile and lays its like, from the tray" {
  var game = played_alone(blue_and_green(), [blue("domino", 3, 0, 90)])
  game.exchange("ann", 1, "green", none, day(5))
  expect game.laid[1..] == [
    Laid { placement: blue("domino", 3, 0, 90), seat: 0, lifted_by: 0 },
    Laid { placement: green("domino", 3, 0, 90), seat: 0 },
  ]

  expect game.players[0].tray[2] == Held { cut: green("domino", 0, 0).cut(), ready_at: day(6) }
  expect game.exchange(
    "ann",
    each(1, 3, -1, Int.max_value()),
    "blue",
    none,
    day(5),
  ) fails :no_such_tile
}

test "an exchange needs a seat, and a game in play" {
  var game = Game(blue_and_green(), 2)
  game.join("ann")
  expect game.exchange("bo", 9, "green", none, day(0)) fails :not_playing
  expect game.exchange("ann", 9, "green", none, day(0)) fails :not_started
}

test "an exchange that breaks several rules is refused for the first" {
  var game = played_alone(blue_and_green(), [
    blue("domino", 0, 0),
    green("domino", 3, 0, 90),
    blue("domino", 3, 3, 180),
  ])
  vase = Cut { piece: "vase", color: "gold" }
  expect game.exchange("ann", 0, "honey", vase, day(0)) fails :not_your_tile
  expect game.exchange("ann", 1, "blue", vase, day(0)) fails :same_color
  expect game.exchange("ann", 2, "gold", vase, day(0)) fails :not_in_tray
  expect game.exchange("ann", 2, "blue", vase, day(1) - 1ms) fails :being_cut(_)
  expect game.exchange("ann", 2, "blue", vase, day(1)) fails :order_not_offered
  expect game.exchange("ann", 2, "blue", none, day(1)) fails :colors_clash(1)
}

test "the new color may be kept apart from the old one, or from a tile that it meets at a point" {
  design = Design { ..blue_and_green(), keep_apart: [("blue", "green")] }
  var game = played_alone(design, [blue("domino", 0, 0), blue("domino", 2, 1)])
  expect game.exchange("ann", 1, "green", none, day(0)) succeeds
}

test "tile 0 can be exchanged if the player laid it" {
  var game = played_alone(Design { ..blue_and_green(), first_tile: none }, [blue("domino", 0, 0)])
  expect game.exchange("ann", 0, "green", none, day(0)) succeeds
}

test "an exchange that brings the thousandth piece ends the game" {
  rows = List.filled_by(998, i => white("star", i % 40, i / 40))
  var game = with_record(Design { ..plain_design(rectangle(40, 40)), tray: [red_star] }, rows)
  game.exchange("ann", 0, "red", none, day(0))
  expect game.stage == :turn_of(0)
  game.exchange("ann", 500, "red", none, day(1))
  expect game.stage == :over(:tile_limit) and game.board().tiles.size == 998
}

// Bo has laid tile 1, a star that also comes in green, and Ann has closed its ring.
fn with_scored_star() -> Game {
  var game = started(["ann", "bo"], stars_in_two_colors())
  for turn, move in ring_around_tile_1() {
    _ = game.lay(["ann", "bo"][turn % 2], move, move.cut(), day(0))
  }

  game
}

test "a ring follows its star through exchanges, and neither scores again nor can be broken" {
  var game = with_scored_star()
  game.exchange("bo", 1, "green", none, day(0))
  game.exchange("ann", 0, "honey", none, day(0))
  game.exchange("bo", 5, "honey", none, day(0))
  expect game.lay("ann", honey("star", 3, 1), honey("star", 0, 0).cut(), day(0)).is_empty()
  expect game.rings.closers.keys() == [7] and game.rings.score(0) == 1
  expect game.lift("bo", each(2, 6, 7)) fails :tile_set
}

test "in a game's history, a ring moves only to the tile that took its star's place" {
  before = with_scored_star()
  var after = copy before
  after.exchange("bo", 1, "green", none, day(0))
  expect after.continues(before) and not before.continues(after)

  match each(0..4) {
    0 => after.laid[1].lifted_by = none
    1 => after.laid[5].placement = honey("star", 3, 3)
    2 => after.rings = Rings()
    else => {
      after.rings = Rings()
      expect after.rings.award(after.board(), seat: 1) == [5]
    }
  }

  expect not after.continues(before)
}

type Apprentice = ann | bo | cy
type Action = lay | pass | leave(Apprentice)
type Actions = List<Action> where it.size <= 40

test "turns go round, and the game ends, as a plain queue says" (actions: Actions) {
  var queue: List<Text> = ["ann", "bo", "cy"], game = started(["ann", "bo", "cy"])
  var passers = List<Text>(), tiles = 0
  for action in actions {
    mover = copy queue[0]
    match action {
      :lay => {
        _ = game.lay(mover, nth_square(tiles), white_star, day(tiles))
        tiles += 1
        passers.clear()
        queue = queue[1..] + [mover]
      }
      :pass => {
        game.pass(mover, none, day(tiles))
        passers.push(mover)
        queue = queue[1..] + [mover]
      }
      :leave(leaver) => {
        game.leave(leaver.name)
        queue.retain(member => member != leaver.name)
      }
    }

    expected: Stage = if tiles == 9 {
      :over(:frame_full)
    } else if queue.is_empty() {
      :over(:all_left)
    } else if queue.all(member => passers.count(passer => passer == member) >= 2) {
      :over(:all_passed)
    } else {
      :turn_of(Int(Apprentice.from_name(queue[0]) else panic("only apprentices play")))
    }

    expect game.stage == expected
    if game.is_over() { break }
  }
}
