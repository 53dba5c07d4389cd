// The routes for a teacher's designs.
import json { Json }
import server/http { Created, Reply, Request, Response, SignedIn }
import server/private_rows { Private }
import server/verbs { Verbs }
import ./access
import ./design { Design }
import ./state { database }

pub fn add_routes(edit router: http.Router<Text>) {
  // allow(mass-assignment): a design is wholly its teacher's, and its owner is stored beside it.
  router.write("POST /designs", create)
}

data DesignSummary is Json { id: Text, name: Text }

fn create(caller: SignedIn<Text>, request: Request, design: Design) -> Response {
  database.write(request, caller, (state, tx) => {
    id = tx.new_id()
    state.designs.insert(access.writer_for(tx).key(id), Private(tx.user_id, design))
    Created(DesignSummary { id, name: design.name }).respond()
  })
}
