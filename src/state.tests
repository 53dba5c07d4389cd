// These tests break each rule in `State.rules` on purpose. The routes never do, so nothing else
// would notice if a rule were weakened or removed.
import ./samples { blue, honey, plain_design, rosettes, stars_and_dominoes, white }
import ./geometry/shapes { rectangle }

// Returns whether the rules let `user_id` make this edit, starting from a State in which Ann has
// one design, and teaches a game that Bo has finished.
fn is_allowed(user_id: Str, make_edit: fn(edit State)) -> Bool {
  var before = State {}
  add_design(edit before, "ann", 0)
  before.save_game("g", played(9))
  var after = copy before, tx = saved_state.fake_tx(user_id, Moment.epoch())
  make_edit(edit after)
  saved_state.run_rules(before, after, edit tx)
  tx.broken_rule is none
}

fn add_design(edit state: State, teacher: Str, number: Int) {
  state.designs.put((teacher, "{number}"), Private(teacher, rosettes()))
}

// Ann's game, in which Bo has laid this many pieces. The ninth closes a ring and fills the frame.
fn played(moves: Int) -> SavedGame {
  var game = Game(plain_design(rectangle(3, 3)), 1)
  game.join("bo") catch _ { panic("there's a seat") }
  for move in 0..moves {
    placement = white("star", move % 3, move / 3)
    _ = game.lay("bo", placement, placement.cut(), Moment.epoch() + 24h * move) catch _ {
      panic("it fits")
    }
  }

  SavedGame { teacher: "ann", invitation: "welcome", game }
}

test "only its own people change a game, and only its teacher adds or removes it" {
  renamed = SavedGame { ..played(9), invitation: "other" }
  expect is_allowed("bo", state => state.save_game("g", renamed))
  expect not is_allowed("cy", state => state.save_game("g", renamed))
  expect not is_allowed("bo", state => state.save_game("g", SavedGame {
    ..played(9),
    teacher: "bo",
  }))

  expect not is_allowed("bo", state => state.save_game("h", played(0)))
  expect not is_allowed("bo", state => state.games.remove("g"))
  expect is_allowed("ann", state => state.games.remove("g"))
}

test "a piece is never taken back" {
  expect is_fair_change(played(2), played(3), "bo")
    and not is_fair_change(played(3), played(2), "bo")
}

test "a piece may be lifted, but a lift is never taken back" {
  var spoiled = SavedGame { ..played(0), game: Game(stars_and_dominoes(), 1) }
  spoiled.game.join("bo")
  for move in [honey("star", 0, 0), blue("domino", 2, 0)] {
    _ = spoiled.game.lay("bo", move, move.cut(), Moment.epoch())
  }

  var mended = copy spoiled
  mended.game.lift("bo", 2)
  expect is_fair_change(spoiled, mended, "bo") and not is_fair_change(mended, spoiled, "bo")
}

test "a game's design never changes" {
  other = SavedGame { ..played(0), game: Game(rosettes(), 1) }
  expect not is_fair_change(played(0), other, "ann")
}

test "nobody plays more than 200 games at once" {
  var before = State {}, tx = saved_state.fake_tx("bo", Moment.epoch())
  for i in 0..200 { before.save_game("{i}", played(0)) }
  before.save_game("last", SavedGame { ..played(0), game: Game(played(0).game.design, 1) })
  var after = copy before
  after.save_game("last", played(0))
  saved_state.run_rules(before, after, edit tx)
  expect tx.broken_rule is some(rule) and rule.status == 409
}

test "a teacher has at most 200 games" {
  expect is_allowed("ann", state => for i in 1..200 { state.save_game("{i}", played(0)) })
  expect not is_allowed("ann", state => for i in 1..201 { state.save_game("{i}", played(0)) })
}

test "a removed player leaves their games, and a removed teacher's are deleted" {
  var state = State {}, as_bo = saved_state.fake_tx("bo", Moment.epoch())
  state.save_game("running", played(1))
  state.save_game("finished", played(9))
  state.remove_member(edit as_bo, "bo")
  expect state.games.size() == 2 and state.games.count_by(it => it.still_playing, "bo") == 0

  var as_ann = saved_state.fake_tx("ann", Moment.epoch())
  state.remove_member(edit as_ann, "ann")
  expect state.games.size() == 0
}

test "a teacher can change only their own designs" {
  expect is_allowed("ann", state => state.designs.remove(("ann", "0")))
  expect not is_allowed("bo", state => state.designs.remove(("ann", "0")))
  expect not is_allowed("bo", state => add_design(edit state, "ann", 1))

  anns = Private("ann", rosettes())
  expect not is_allowed("bo", state => state.designs.insert(("bo", "1"), anns))
}

test "a teacher has at most 200 designs" {
  expect is_allowed("ann", state => for i in 1..200 { add_design(edit state, "ann", i) })
  expect not is_allowed("ann", state => for i in 1..201 { add_design(edit state, "ann", i) })
}

test "a removed member's designs are deleted, and nobody else's are" {
  var state = State {}, tx = saved_state.fake_tx("ann", Moment.epoch())
  for teacher in ["ann", "bo"] { add_design(edit state, teacher, 0) }
  state.remove_member(edit tx, "ann")
  expect state.designs.size() == 1 and state.designs.has(("bo", "0"))
}
