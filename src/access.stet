// Who may do what. Handlers look inside rows only through these functions, and don't test the
// caller themselves. privacy.stet proves that they give nothing away, so add any new one there.

import error
import server/http
import server/private_rows { Private, Reader }
import server/saved_state { Tx }
import ./design { Design }
import ./game { Game }
import ./state { SavedGame, State, opened }

// Who is asking. The field is private, so that handlers can't test a role or read a row themselves.
pub check Viewer { reader: Reader }

pub fn viewer_for(caller: http.SignedIn<Text>) -> Viewer {
  claim result.reader.owner == caller.id

  Viewer { reader: private_rows.read_as(caller.id) }
}

// Who a change is for, which a handler can't set. Use this inside a change, so that a proof of the
// rules knows it too.
pub fn writer_for(tx: Tx) -> Viewer {
  claim result.reader.owner == tx.user_id

  Viewer { reader: private_rows.read_as(tx.user_id) }
}

pub fn Viewer.id(self) -> Str { @reader.owner }

// The key of one of the viewer's own designs.
pub fn Viewer.key(self, id: Str) -> (Text, Text) { (@reader.owner, id) }

// Someone else's design gets 404, as if it didn't exist.
pub fn design(state: State, viewer: Viewer, id: Str) -> Design {
  stored = error.found(state.designs.get(viewer.key(id)))
  error.found(stored.read(viewer.reader))
}

// Returns none unless the viewer teaches this game or has a seat in it.
pub fn read_game(viewer: Viewer, stored: Private<SavedGame>) -> Game? {
  spec row = opened(stored)
  spec is_theirs =
    row.teacher == viewer.id() or row.game.players.any(it => it.member == viewer.id())
  claim if is_theirs { result is some(game) and identical(game, row.game) } else { result is none }

  saved = opened(stored)
  if saved.includes(viewer.id()) { saved.game } else { none }
}

// Anyone else's game gets 404.
pub fn game(state: State, viewer: Viewer, id: Str) -> Game {
  error.found(read_game(viewer, error.found(state.games.get(id))))
}

pub fn taught_game(state: State, viewer: Viewer, id: Str) -> Game {
  claim succeeds == (state.games.row(id) is some(row) and opened(row).teacher == viewer.id())

  stored = error.found(state.games.get(id))
  taught = error.found(read_game(viewer, stored))
  if opened(stored).teacher != viewer.id() {
    fail error.forbidden("only the game's teacher may do that", code: "not_teacher")
  }

  taught
}

// A game that the caller means to join. A wrong invitation gets 404.
pub fn invited_game(state: State, id: Str, code: Str) -> Game {
  claim succeeds == (state.games.row(id) is some(row) and opened(row).invitation == code)

  saved = opened(error.found(state.games.get(id)))
  if saved.invitation != code { fail error.not_found() }
  saved.game
}

// It's for the teacher to choose who's invited. No other function lets a handler see this.
pub fn invitation(state: State, viewer: Viewer, id: Str) -> Text? {
  saved = opened(try state.games.get(id))
  if saved.teacher == viewer.id() { saved.invitation } else { none }
}
