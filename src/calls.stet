// The routes for calls and their participants.
import json { Json }
import server/http { Created, Reply, Request, Response, Staff }
import server/verbs { Verbs }
import ./names { Title }
import ./state { Allowance, Call, database }

pub fn add_routes(edit router: http.Router<Text>) { router.write("POST /calls", create) }

data NewCall is Json { title: Title, forgiven_drop_ms: Allowance = 30_000 }
data CallReply is Json { id: Text, title: Text, forgiven_drop_ms: Int }

fn create(media: Staff<Text>, request: Request, new: NewCall) -> Response {
  database.write(request, media, (state, tx) => {
    id = tx.new_id()
    NewCall { title, forgiven_drop_ms } = new
    state.calls.insert(id, Call { title, forgiven_drop_ms })
    Created(CallReply { id, title, forgiven_drop_ms }).respond()
  })
}
