// Who may do what. Handlers look inside rows only through these functions, and don't test the
// caller themselves.

import error
import server/http
import server/private_rows { Private, Reader }
import server/saved_state { Tx }
import ./design { Design }
import ./state { SavedGame, State }

// Who is asking. The field is private, so that handlers can't test a role or read a row themselves.
pub check Viewer { reader: Reader }

pub fn viewer_for(caller: http.SignedIn<Text>) -> Viewer {
  claim result.reader.owner == caller.id

  Viewer { reader: private_rows.read_as(caller.id) }
}

// Who a change is for, which a handler can't set. Use this inside a change, so that a proof of the
// rules knows it too.
pub fn writer_for(tx: Tx) -> Viewer {
  claim result.reader.owner == tx.user_id

  Viewer { reader: private_rows.read_as(tx.user_id) }
}

pub fn Viewer.id(self) -> Str { @reader.owner }

// The key of one of the viewer's own designs.
pub fn Viewer.key(self, id: Str) -> (Text, Text) { (@reader.owner, id) }

// Someone else's design gets 404, as if it didn't exist.
pub fn design(state: State, viewer: Viewer, id: Str) -> Design {
  stored = error.found(state.designs.get(viewer.key(id)))
  error.found(stored.read(viewer.reader))
}

// Returns none unless the viewer teaches this game or has a seat in it.
pub fn read_game(viewer: Viewer, stored: Private<SavedGame>) -> SavedGame? {
  claim if result is some(saved) {
    saved.teacher == viewer.reader.owner
      or saved.game.players.any(it => it.member == viewer.reader.owner)
  }

  saved = try stored.read(private_rows.read_as(stored.owner))
  if saved.includes(viewer.id()) { saved } else { none }
}

// Anyone else's game gets 404.
pub fn game(state: State, viewer: Viewer, id: Str) -> SavedGame {
  error.found(read_game(viewer, error.found(state.games.get(id))))
}

pub fn taught_game(state: State, viewer: Viewer, id: Str) -> SavedGame {
  saved = game(state, viewer, id)
  if saved.teacher != viewer.id() {
    fail error.forbidden("only the game's teacher may do that", code: "not_teacher")
  }

  saved
}

// A game that the caller means to join. A wrong invitation gets 404.
pub fn invited_game(state: State, id: Str, code: Str) -> SavedGame {
  claim if succeeds { result.invitation == code }

  stored = error.found(state.games.get(id))
  saved = error.found(stored.read(private_rows.read_as(stored.owner)))
  if saved.invitation != code { fail error.not_found() }
  saved
}

// It's for the teacher to choose who's invited.
pub fn invitation(viewer: Viewer, saved: SavedGame) -> Text? {
  if saved.teacher == viewer.id() { saved.invitation } else { none }
}
