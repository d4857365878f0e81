// The routes that lead an engineer through a visit.
import error
import json { Json }
import server/http { Created, Reply, Request, Response, SignedIn }
import server/verbs { Verbs }
import ./paging { Page, Wanted }
import ./state { database, stamp, VisitRow }
import ./views { VisitSummary, VisitView }
import ./visit { Visit }
import ./weights { Kit, Layout, Misfit }

pub fn add_routes(edit router: http.Router<Text>) {
  router.read("GET /machines/:id/visits", list)
  router.write("POST /machines/:id/visits", start)
  router.read("GET /visits/:id", show)
}

fn list(_: SignedIn<Text>, request: Request, id: Str, wanted: Wanted) -> Page<VisitSummary> {
  database.read(request, state => {
    if not state.machines.has(id) { fail error.not_found() }
    newest_first = state.visits.all_with_key(it => it.machine, id).reversed()
    page = newest_first.page(wanted.from, wanted.limit, (key, row) => views.summary(key, row))
    Page { items: page.items, next: page.next }
  })
}

fn show(_: SignedIn<Text>, request: Request, id: Str) -> VisitView {
  database.read(request, state => views.view(id, error.found(state.visits.get(id))))
}

data NewVisit is Json { kit: Kit, found: Layout = [] }

fn start(caller: SignedIn<Text>, request: Request, id: Str, new: NewVisit) -> Response {
  database.write(request, caller, (state, tx) => {
    machine = error.found(state.machines.get(id))
    if machine.approval is none {
      fail error.conflict("A supervisor has to approve the profile first.", code: "not_approved")
    }

    state.check_no_open_visit(id)
    visit = Visit.start(machine.profile, new.kit, new.found, []) catch e { fail misfit_error(e) }
    row = VisitRow { machine: id, revision: machine.revision, started: stamp(tx), visit }
    visit_id = tx.new_id()
    state.visits.insert(visit_id, row)
    Created(views.view(visit_id, row)).respond()
  })
}

fn misfit_error(misfit: Misfit) -> error.Error {
  match misfit {
    :no_such_hole => error.bad_request(
      "A weight is in a hole that the profile doesn't have.",
      code: "no_such_hole",
    )
    :over_limit => error.bad_request("A hole would hold more than its limit.", code: "over_limit")
    :not_available => error.bad_request(
      "A weight is neither in the kit nor one that was found.",
      code: "not_available",
    )
    :too_many_weights => error.bad_request("There are too many weights.", code: "too_many_weights")
  }
}
