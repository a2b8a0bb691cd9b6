// The states, the District of Columbia and the territories that reports are filed with.
import json { Json }
import server/db
import server/http { SignedIn }
import server/verbs { Verbs }
import ./access

pub fn add_routes(edit router: http.Router<Text>) { router.read("GET /states", list_states) }

data StateList is Json { items: List<Text> }

fn list_states(_: SignedIn<Text>) -> StateList {
  StateList { items: db.all<Text>("select code from {access.states()} order by code") }
}
