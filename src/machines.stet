// The routes for machines and their profiles.
import json { Json }
import server/http { Created, Reply, Request, Response, SignedIn }
import server/verbs { Verbs }
import ./profile { Profile }
import ./state { database, Machine }

pub fn add_routes(edit router: http.Router<Text>) { router.write("POST /machines", create) }

data MachineView is Json { id: Text, profile: Profile }

fn create(caller: SignedIn<Text>, request: Request, profile: Profile) -> Response {
  database.write(request, caller, (state, tx) => {
    id = tx.new_id()
    state.machines.insert(id, Machine { profile })
    Created(MachineView { id, profile }).respond()
  })
}
