// The routes that lead an engineer through a visit.
import error
import json { Json }
import server/http { Created, Reply, Request, Response, SignedIn }
import server/verbs { Verbs }
import ./access
import ./paging { Page, Wanted }
import ./reading { Reading }
import ./state { database, stamp, VisitRow }
import ./views { VisitSummary, VisitView }
import ./visit { Refusal, Visit }
import ./weights { Kit, Layout, Misfit }

pub fn add_routes(edit router: http.Router<Text>) {
  router.read("GET /machines/:id/visits", list)
  router.write("POST /machines/:id/visits", start)
  router.read("GET /visits/:id", show)
  router.write("POST /visits/:id/readings", record)
  router.write("POST /visits/:id/confirm", confirm)
  router.write("POST /visits/:id/stop", stop)
}

fn list(_: SignedIn<Text>, request: Request, id: Str, wanted: Wanted) -> Page<VisitSummary> {
  database.read(request, state => {
    if not state.machines.has(id) { fail error.not_found() }
    newest_first = state.visits.all_with_key(it => it.machine, id).reversed()
    page = newest_first.page(wanted.from, wanted.limit, (key, row) => views.summary(key, row))
    Page { items: page.items, next: page.next }
  })
}

fn show(_: SignedIn<Text>, request: Request, id: Str) -> VisitView {
  database.read(request, state => views.view(id, error.found(state.visits.get(id))))
}

data NewVisit is Json { kit: Kit, found: Layout = [] }

fn start(caller: SignedIn<Text>, request: Request, id: Str, new: NewVisit) -> Response {
  database.write(request, caller, (state, tx) => {
    machine = error.found(state.machines.get(id))
    if machine.approval is none {
      fail error.conflict("A supervisor has to approve the profile first.", code: "not_approved")
    }

    state.check_no_open_visit(id)
    visit = Visit.start(machine.profile, new.kit, new.found, []) catch e { fail misfit_error(e) }
    row = VisitRow { machine: id, revision: machine.revision, started: stamp(tx), visit }
    visit_id = tx.new_id()
    state.visits.insert(visit_id, row)
    Created(views.view(visit_id, row)).respond()
  })
}

data NewReading is Json { step: Int, reading: Reading }

fn record(caller: SignedIn<Text>, request: Request, id: Str, new: NewReading) -> Response {
  take_step(caller, request, id, new.step, :record(new.reading))
}

data Confirmation is Json { step: Int }

fn confirm(caller: SignedIn<Text>, request: Request, id: Str, done: Confirmation) -> Response {
  take_step(caller, request, id, done.step, :confirm)
}

data Stop is Json { step: Int, fitted: Layout? }

fn stop(caller: SignedIn<Text>, request: Request, id: Str, wanted: Stop) -> Response {
  take_step(caller, request, id, wanted.step, :stop(wanted.fitted))
}

type Event = record(Reading) | confirm | stop(Layout?)

// The client names the step that it's answering, so a late or repeated request can't answer
// another.
fn take_step(
  caller: SignedIn<Text>,
  request: Request,
  id: Str,
  step: Int,
  event: Event,
) -> Response {
  database.write(request, caller, (state, tx) => {
    var row = error.found(state.visits.get(id))
    access.check_may(tx, if event is :stop(_) { :stop } else { :work }, row)
    if step != row.step_number { fail refusal_error(:wrong_step) }
    apply(edit row.visit, event) catch e {
      match e {
        Refusal(refusal) => fail refusal_error(refusal)
        Misfit(misfit) => fail misfit_error(misfit)
      }
    }

    row.step_number += 1
    if row.visit.has_ended() { row.ended = stamp(tx) }
    state.visits.put(id, row)
    http.json_of(200, views.view(id, row))
  })
}

fn apply(edit visit: Visit, event: Event) {
  match event {
    :record(reading) => visit.record(reading)
    :confirm => visit.confirm()
    :stop(seen) => visit.stop(seen)
  }
}

fn refusal_error(refusal: Refusal) -> error.Error {
  match refusal {
    :wrong_step => error.conflict("The visit isn't waiting for that.", code: "wrong_step")
    :wrong_sensors =>
      error.bad_request("A reading has one vibration for each plane.", code: "wrong_sensors")
    :weights_unknown => error.conflict(
      "An instruction is waiting, so list the weights that are on in `fitted`.",
      code: "weights_unknown",
    )
  }
}

fn misfit_error(misfit: Misfit) -> error.Error {
  match misfit {
    :no_such_hole => error.bad_request(
      "A weight is in a hole that the profile doesn't have.",
      code: "no_such_hole",
    )
    :over_limit => error.bad_request("A hole would hold more than its limit.", code: "over_limit")
    :not_available => error.bad_request(
      "A weight is neither in the kit nor one that was found.",
      code: "not_available",
    )
    :too_many_weights => error.bad_request("There are too many weights.", code: "too_many_weights")
  }
}
