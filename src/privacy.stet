// Proves that access.stet, through which handlers read every row, gives away no secret, even by a
// refusal. Nothing calls this code.
import error
import server/private_rows { Private }
import ./access { Viewer }
import ./design { Design }
import ./game { Game }
import ./state { SavedGame, State, opened }

type Outcome<T> = given(T) | refused(error.Error)

fn outcome<T>(ask: fn() -> T fails error.Error) -> Outcome<T> {
  :given(ask() catch refusal { return :refused(refusal) })
}

// What each of access.stet's functions says about one id.
data Answers {
  design: Outcome<Design>,
  listed_game: Game?,
  game: Outcome<Game>,
  taught_game: Outcome<Game>,
  invited_game: Outcome<Game>,
  invitation: Text?,
}

// `guess` is the invitation that the viewer tries.
pub data Question { id: Text, guess: Text }

fn answers(state: State, viewer: Viewer, question: Question) -> Answers {
  Question { id, guess } = question
  Answers {
    design: outcome(() => access.design(state, viewer, id)),
    listed_game: if state.games.get(id) is some(row) {
      access.read_game(viewer, row)
    } else {
      none
    },
    game: outcome(() => access.game(state, viewer, id)),
    taught_game: outcome(() => access.taught_game(state, viewer, id)),
    invited_game: outcome(() => access.invited_game(state, id, guess)),
    invitation: access.invitation(state, viewer, id),
  }
}

// Another invitation would make no difference to anyone but the teacher, unless they guess one.
pub fn invitation_is_hidden(
  edit state: State,
  viewer: Viewer,
  question: Question,
  id: Str,
  other: Text,
) -> ProofOnly<Bool> fails nothing {
  claim result

  saved = copy opened(state.games.get(id) else return proof_only(true))
  if saved.teacher == viewer.id() or question.guess == saved.invitation or question.guess == other {
    return proof_only(true)
  }

  before = answers(state, viewer, question)
  state.games.put(id, Private(saved.teacher, SavedGame { ..saved, invitation: other }))
  after = answers(state, viewer, question)
  proof_only(identical(before, after))
}

// To anyone who isn't in a game and lacks its invitation, it's just as if it didn't exist.
pub fn game_is_hidden(
  edit state: State,
  viewer: Viewer,
  question: Question,
  id: Str,
) -> ProofOnly<Bool> fails nothing {
  claim result

  // This doesn't call `includes`, or a mistake there would change the rule along with the code.
  saved = copy opened(state.games.get(id) else return proof_only(true))
  is_theirs = saved.teacher == viewer.id() or saved.game.players.any(it => it.member == viewer.id())
  if is_theirs or question.guess == saved.invitation { return proof_only(true) }

  before = answers(state, viewer, question)
  state.games.remove(id)
  after = answers(state, viewer, question)
  proof_only(identical(before, after))
}

// The same goes for another teacher's design.
pub fn design_is_hidden(
  edit state: State,
  viewer: Viewer,
  question: Question,
  teacher: Text,
  id: Text,
) -> ProofOnly<Bool> fails nothing {
  claim result

  if teacher == viewer.id() { return proof_only(true) }

  before = answers(state, viewer, question)
  state.designs.remove((teacher, id))
  after = answers(state, viewer, question)
  proof_only(identical(before, after))
}
