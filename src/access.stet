// Who may do what. Handlers look inside rows only through these functions, and don't test the
// caller themselves.

import error
import server/http
import server/private_rows { Reader }
import server/saved_state { Tx }
import ./design { Design }
import ./state { State }

// Who is asking. The field is private, so that handlers can't test a role or read a row themselves.
pub check Viewer { reader: Reader }

pub fn viewer_for(caller: http.SignedIn<Text>) -> Viewer {
  claim result.reader.owner == caller.id

  Viewer { reader: private_rows.read_as(caller.id) }
}

// Who a change is for, which a handler can't set. Use this inside a change, so that a proof of the
// rules knows it too.
pub fn writer_for(tx: Tx) -> Viewer {
  claim result.reader.owner == tx.user_id

  Viewer { reader: private_rows.read_as(tx.user_id) }
}

pub fn Viewer.id(self) -> Str { @reader.owner }

// The key of one of the viewer's own designs.
pub fn Viewer.key(self, id: Str) -> (Text, Text) { (@reader.owner, id) }

// Someone else's design gets 404, as if it didn't exist.
pub fn design(state: State, viewer: Viewer, id: Str) -> Design {
  stored = error.found(state.designs.get(viewer.key(id)))
  error.found(stored.read(viewer.reader))
}
