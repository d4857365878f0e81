// The routes for machines and their profiles.
import error
import json { Json }
import server/http { Created, Reply, Request, Response, SignedIn, Staff }
import server/verbs { Verbs }
import ./access
import ./paging { Page, Wanted }
import ./profile { Profile }
import ./state { database, Machine, SavedResponse, Stamp, stamp }

pub fn add_routes(edit router: http.Router<Text>) {
  router.read("GET /machines", list)
  router.write("POST /machines", create)
  router.read("GET /machines/:id", show)
  router.write("PUT /machines/:id", revise)
  router.write("POST /machines/:id/approval", approve)
  router.write("PUT /machines/:id/response", save_response)
  router.write("DELETE /machines/:id/response", withdraw_response)
}

// `planes` is those that later visits need no trial on.
data ResponseView { visit: Text, approval: Stamp, planes: List<Int> }

data MachineView {
  id: Text,
  revision: Int,
  approval: Stamp?,
  response: ResponseView?,
  profile: Profile,
}

MachineView is Json { writes_null = true }

fn view(id: Str, machine: Machine) -> MachineView {
  MachineView {
    id,
    revision: machine.revision,
    approval: machine.approval,
    response: machine.response.map(saved => ResponseView {
      visit: saved.visit,
      approval: saved.approval,
      planes: saved.trials.map(trial => Int(trial.plane)).sorted(),
    }),
    profile: machine.profile,
  }
}

data Summary is Json { id: Text, name: Text, approved: Bool }

fn list(_: SignedIn<Text>, request: Request, wanted: Wanted) -> Page<Summary> {
  database.read(request, state => {
    page = state.machines.all().page(wanted.from, wanted.limit, (id, machine) => {
      Summary { id, name: machine.profile.name, approved: machine.approval is not none }
    })

    Page { items: page.items, next: page.next }
  })
}

fn show(_: SignedIn<Text>, request: Request, id: Str) -> MachineView {
  database.read(request, state => view(id, error.found(state.machines.get(id))))
}

fn create(caller: SignedIn<Text>, request: Request, profile: Profile) -> Response {
  database.write(request, caller, (state, tx) => {
    (id, machine) = (tx.new_id(), Machine { profile })
    state.machines.insert(id, machine)
    Created(view(id, machine)).respond()
  })
}

fn revise(caller: SignedIn<Text>, request: Request, id: Str, profile: Profile) -> Response {
  database.write(request, caller, (state, tx) => {
    machine = error.found(state.machines.get(id))
    access.check_may_revise(tx, machine)
    state.check_no_open_visit(id)
    draft = Machine { profile, revision: machine.revision + 1 }
    state.machines.put(id, draft)
    http.json_of(200, view(id, draft))
  })
}

// The supervisor names the revision that they read, so that they can't approve a later edit unseen.
data Approval is Json { revision: Int }

fn approve(caller: Staff<Text>, request: Request, id: Str, approval: Approval) -> Response {
  database.write(request, caller, (state, tx) => {
    access.check_supervisor(tx)
    var machine = error.found(state.machines.get(id))
    if approval.revision != machine.revision {
      fail error.conflict("That isn't the profile's latest revision.", code: "wrong_revision")
    }

    if machine.approval is none { machine.approval = stamp(tx) }
    state.machines.put(id, machine)
    http.json_of(200, view(id, machine))
  })
}

data ResponseSource is Json { visit: Text }

fn save_response(
  caller: Staff<Text>,
  request: Request,
  id: Str,
  source: ResponseSource,
) -> Response {
  database.write(request, caller, (state, tx) => {
    access.check_supervisor(tx)
    var machine = error.found(state.machines.get(id))
    row = error.found(state.visits.get(source.visit))
    if row.machine != id or row.revision != machine.revision or machine.approval is none {
      fail error.conflict(
        "That visit didn't use this revision of this profile.",
        code: "wrong_revision",
      )
    }

    if row.visit.step is not :passed {
      fail error.conflict("That visit didn't pass.", code: "not_passed")
    }

    trials = row.visit.trials()
    if trials.is_empty() or trials == row.visit.saved {
      fail error.conflict("That visit has no trials of its own to save.", code: "no_trials")
    }

    machine.response = SavedResponse { visit: source.visit, approval: stamp(tx), trials }
    state.machines.put(id, machine)
    http.json_of(200, view(id, machine))
  })
}

fn withdraw_response(caller: Staff<Text>, request: Request, id: Str) -> Response {
  database.write(request, caller, (state, tx) => {
    access.check_supervisor(tx)
    state.machines.put(id, Machine { ..error.found(state.machines.get(id)), response: none })
    http.empty(204)
  })
}
