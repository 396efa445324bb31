// The routes for planning an expedition and gathering its players.
import json { Json }
import server/http { Created, Reply, Request, Response, SignedIn }
import server/verbs { Verbs }
import ./expedition { Expedition, Name }
import ./state { database }

pub fn add_routes(edit router: http.Router<Text>) { router.write("POST /expeditions", create) }

data NewExpedition is Json { name: Name }
data Planned is Json { id: Text, name: Text }

fn create(caller: SignedIn<Text>, request: Request, new: NewExpedition) -> Response {
  database.write(request, caller, (state, tx) => {
    id = state.add_expedition(edit tx, Expedition(new.name, tx.user_id))
    Created(Planned { id, name: new.name }).respond()
  })
}
