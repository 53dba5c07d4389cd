// These tests break each rule in `State.rules` on purpose. The routes never do, so nothing else
// would notice if a rule were weakened or removed.
import ./game { played_alone }
import ./samples { blue, honey, nth_square, rosettes, stars_and_dominoes, three_by_three }

// Returns whether the rules let `user_id` make this edit, starting from a State in which Ann has
// one design, and teaches a game that Bo has finished.
fn is_allowed(user_id: Str, make_edit: fn(edit State)) -> Bool {
  var before = State {}
  add_design(edit before, "ann", 0)
  before.save_game("g", saved_after(9))
  var after = copy before, tx = saved_state.fake_tx(user_id, Moment.epoch())
  make_edit(edit after)
  saved_state.run_rules(before, after, edit tx)
  tx.broken_rule is none
}

fn add_design(edit state: State, teacher: Str, number: Int) {
  state.designs.put((teacher, "{number}"), Private(teacher, rosettes()))
}

fn taught_by_ann(game: Game) -> SavedGame {
  SavedGame { teacher: "ann", invitation: "welcome", game }
}

// Ann's game, in which Bo has laid this many pieces. The ninth closes a ring and fills the frame.
fn saved_after(moves: Int) -> SavedGame {
  taught_by_ann(
    played_alone(three_by_three(tray: 9), List.filled_by(moves, move => nth_square(move)), "bo")
  )
}

test "only its own people change a game, and only its teacher adds or removes it" {
  renamed = SavedGame { ..saved_after(9), invitation: "other" }
  expect is_allowed("bo", state => state.save_game("g", renamed))
  expect not is_allowed("cy", state => state.save_game("g", renamed))
  expect not is_allowed("bo", state => state.save_game("g", SavedGame {
    ..saved_after(9),
    teacher: "bo",
  }))

  expect not is_allowed("bo", state => state.save_game("h", saved_after(0)))
  expect not is_allowed("bo", state => state.games.remove("g"))
  expect is_allowed("ann", state => state.games.remove("g"))
}

test "a piece is never taken back" {
  expect is_fair_change(saved_after(2), saved_after(3), "bo")
    and not is_fair_change(saved_after(3), saved_after(2), "bo")
}

test "a piece may be lifted, but a lift is never taken back" {
  moves = [honey("star", 0, 0), blue("domino", 2, 0)]
  spoiled = taught_by_ann(played_alone(stars_and_dominoes(), moves, "bo"))
  var mended = copy spoiled
  mended.game.lift("bo", 2)
  expect is_fair_change(spoiled, mended, "bo") and not is_fair_change(mended, spoiled, "bo")
}

test "a game's design never changes" {
  other = taught_by_ann(Game(rosettes(), 1))
  expect not is_fair_change(saved_after(0), other, "ann")
}

test "nobody plays more than 200 games at once" {
  var before = State {}, tx = saved_state.fake_tx("bo", Moment.epoch())
  for i in 0..200 { before.save_game("{i}", saved_after(0)) }
  before.save_game("last", taught_by_ann(Game(saved_after(0).game.design, 1)))
  var after = copy before
  after.save_game("last", saved_after(0))
  saved_state.run_rules(before, after, edit tx)
  expect tx.broken_rule is some(rule) and rule.status == 409
}

test "a teacher has at most 200 games" {
  expect is_allowed("ann", state => for i in 1..200 { state.save_game("{i}", saved_after(0)) })
  expect not is_allowed("ann", state => for i in 1..201 { state.save_game("{i}", saved_after(0)) })
}

test "a removed player leaves their games, and a removed teacher's are deleted" {
  var state = State {}, as_bo = saved_state.fake_tx("bo", Moment.epoch())
  state.save_game("running", saved_after(1))
  state.save_game("finished", saved_after(9))
  state.remove_member(edit as_bo, "bo")
  expect state.games.size() == 2 and state.games.count_by(it => it.still_playing, "bo") == 0

  var as_ann = saved_state.fake_tx("ann", Moment.epoch())
  state.remove_member(edit as_ann, "ann")
  expect state.games.size() == 0
}

test "a teacher can change only their own designs" {
  expect is_allowed("ann", state => state.designs.remove(("ann", "0")))
  expect not is_allowed("bo", state => state.designs.remove(("ann", "0")))
  expect not is_allowed("bo", state => add_design(edit state, "ann", 1))

  anns = Private("ann", rosettes())
  expect not is_allowed("bo", state => state.designs.insert(("bo", "1"), anns))
}

test "a teacher has at most 200 designs" {
  expect is_allowed("ann", state => for i in 1..200 { add_design(edit state, "ann", i) })
  expect not is_allowed("ann", state => for i in 1..201 { add_design(edit state, "ann", i) })
}

test "a removed member's designs are deleted, and nobody else's are" {
  var state = State {}, tx = saved_state.fake_tx("ann", Moment.epoch())
  for teacher in ["ann", "bo"] { add_design(edit state, teacher, 0) }
  state.remove_member(edit tx, "ann")
  expect state.designs.size() == 1 and state.designs.has(("bo", "0"))
}
