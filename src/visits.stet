// The routes that lead an engineer through a visit.
import error
import json { Json }
import server/http { Created, Reply, Request, Response, SignedIn }
import server/verbs { Verbs }
import ./access
import ./handover { Doubt, Handover, StillUnsafe }
import ./paging { Page, Wanted }
import ./reading { Reading }
import ./report { Report, report }
import ./state { database, Stamp, stamp, State, VisitRow }
import ./trial { Trial }
import ./views { VisitSummary, VisitView }
import ./visit { Refusal, Visit }
import ./weights {
  HoleNumber, Kit, Layout, Lost, Misfit, Place, Places, PlaneNumber, fits_holes, in_order,
}

pub fn add_routes(edit router: http.Router<Text>) {
  router.read("GET /machines/:id/visits", list)
  router.write("POST /machines/:id/visits", start)
  router.read("GET /visits/:id", show)
  router.write("POST /visits/:id/readings", record)
  router.write("POST /visits/:id/amend", amend)
  router.write("POST /visits/:id/confirm", confirm)
  router.write("POST /visits/:id/kit", change_kit)
  router.write("POST /visits/:id/holes", change_holes)
  router.write("POST /visits/:id/stop", stop)
  router.read("GET /visits/:id/report", show_report)
}

fn list(_: SignedIn<Text>, request: Request, id: Str, wanted: Wanted) -> Page<VisitSummary> {
  database.read(request, state => {
    if not state.machines.has(id) { fail error.not_found() }
    newest_first = state.visits.all_with_key(it => it.machine, id).reversed()
    page = newest_first.page(wanted.from, wanted.limit, (key, row) => views.summary(key, row))
    Page { items: page.items, next: page.next }
  })
}

fn show(_: SignedIn<Text>, request: Request, id: Str) -> VisitView {
  database.read(request, state => views.view(id, error.found(state.visits.get(id))))
}

fn show_report(_: SignedIn<Text>, request: Request, id: Str) -> Report {
  database.read(request, state => {
    report(error.found(state.visits.get(id)))
      else fail error.conflict("The visit hasn't ended.", code: "visit_open")
  })
}

// It isn't a Place, so that a hole that no profile could have gets the same error as any other.
data ListedHole is Json { plane: Int, hole: Int }

fn places_of(listed: [ListedHole]) -> Places {
  in_order(listed.map(each => Place {
    plane: PlaneNumber.of(each.plane) else fail misfit_error(:no_such_hole_to_block),
    hole: HoleNumber.of(each.hole) else fail misfit_error(:no_such_hole_to_block),
  }))
}

data NewVisit is Json {
  kit: Kit,
  found: Layout?,
  blocked: List<ListedHole>?,
  fresh_trials: Bool = false,
}

fn start(caller: SignedIn<Text>, request: Request, id: Str, new: NewVisit) -> Response {
  blocked = new.blocked.map(listed => places_of(listed))
  database.write(request, caller, (state, tx) => {
    row = first_row(state, id, new, blocked, stamp(tx))
    visit_id = tx.new_id()
    state.visits.insert(visit_id, row)
    Created(views.view(visit_id, row)).respond()
  })
}

fn first_row(
  state: State,
  id: Str,
  new: NewVisit,
  listed_holes: Places?,
  started: Stamp,
) -> VisitRow {
  claim if succeeds { result.machine == id and result.visit.kit == new.kit }
  claim if succeeds { result.visit.fitted == result.visit.found }
  claim if succeeds { fits_holes(result.visit.profile.planes, result.visit.found) }
  claim if succeeds and new.found is some(listed) { result.visit.found == listed }

  // Weights that were left on aren't forgotten, nor taken to be in holes that have since changed.
  claim if succeeds and new.found is none {
    if state.last_visit_id(id) is some(last) {
      state.visits.row(last) is some(row)
        and result.visit.found == row.visit.fitted
        and (row.visit.fitted.is_empty() or row.visit.profile.planes == result.visit.profile.planes)
    } else {
      result.visit.found.is_empty()
    }
  }

  claim if succeeds {
    if listed_holes is some(listed) {
      result.visit.blocked == listed
    } else if state.last_visit_id(id) is some(last)
        and state.visits.row(last) is some(row)
        and row.visit.profile.planes == result.visit.profile.planes {
      result.visit.blocked == row.visit.blocked
    } else {
      result.visit.blocked.is_empty()
    }
  }

  claim if succeeds {
    if not new.fresh_trials and state.machines.row(id)?.response is some(response) {
      result.visit.saved == response.trials
    } else {
      result.visit.saved.is_empty()
    }
  }

  machine = error.found(state.machines.get(id))
  if machine.approval is none {
    fail error.conflict("A supervisor has to approve the profile first.", code: "not_approved")
  }

  state.check_no_open_visit(id)
  left = Handover(last_visit(state, id), machine.profile.planes)
  saved: List<Trial> = if new.fresh_trials { [] } else { machine.response?.trials else [] }
  visit = left.start_visit(machine.profile, new.kit, new.found, saved, listed_holes) catch e {
    match e {
      Doubt(doubt) => fail doubt_error(doubt)
      Misfit(misfit) => fail misfit_error(misfit)
      StillUnsafe(_) => fail still_unsafe_error()
    }
  }

  VisitRow { machine: id, revision: machine.revision, started, visit }
}

fn last_visit(state: State, machine: Str) -> Visit? {
  id = try state.last_visit_id(machine)
  row = state.visits.get(id) else panic("the index only has visits that exist")
  row.visit
}

data NewReading is Json { step: Int, reading: Reading }

fn record(caller: SignedIn<Text>, request: Request, id: Str, new: NewReading) -> Response {
  take_step(caller, request, id, new.step, :record(new.reading))
}

data Amendment is Json { step: Int, reading: Reading, fitted: Layout? }

fn amend(caller: SignedIn<Text>, request: Request, id: Str, new: Amendment) -> Response {
  take_step(caller, request, id, new.step, :amend(new.reading, new.fitted))
}

data Confirmation is Json { step: Int, fitted: Layout? }

fn confirm(caller: SignedIn<Text>, request: Request, id: Str, done: Confirmation) -> Response {
  take_step(caller, request, id, done.step, :confirm(done.fitted))
}

data NewKit is Json { step: Int, kit: Kit, fitted: Layout?, lost: Lost? }

fn change_kit(caller: SignedIn<Text>, request: Request, id: Str, new: NewKit) -> Response {
  take_step(caller, request, id, new.step, :change_kit(new.kit, new.fitted, new.lost))
}

data NewHoles is Json { step: Int, blocked: List<ListedHole>, fitted: Layout? }

fn change_holes(caller: SignedIn<Text>, request: Request, id: Str, new: NewHoles) -> Response {
  take_step(caller, request, id, new.step, :change_holes(places_of(new.blocked), new.fitted))
}

data Stop is Json { step: Int, fitted: Layout? }

fn stop(caller: SignedIn<Text>, request: Request, id: Str, wanted: Stop) -> Response {
  take_step(caller, request, id, wanted.step, :stop(wanted.fitted))
}

type Event =
  | record(Reading)
  | amend(Reading, Layout?)
  | confirm(Layout?)
  | change_kit(Kit, Layout?, Lost?)
  | change_holes(Places, Layout?)
  | stop(Layout?)

fn take_step(
  caller: SignedIn<Text>,
  request: Request,
  id: Str,
  step: Int,
  event: Event,
) -> Response {
  database.write(request, caller, (state, tx) => {
    row = error.found(state.visits.get(id))
    access.check_may(tx, if event is :stop(_) { :stop } else { :work }, row)
    next = next_row(row, step, event, stamp(tx))
    state.visits.put(id, next)
    http.json_of(200, views.view(id, next))
  })
}

// The client names the step that it's answering, so a late or repeated request can't answer
// another.
fn next_row(row: VisitRow, step: Int, event: Event, now: Stamp) -> VisitRow {
  spec was = row.visit
  claim succeeds == (step == row.step_number and is_acceptable(was, event))
  claim if succeeds { result.step_number == step + 1 }
  claim if succeeds {
    match event {
      :record(reading) =>
        result.visit.fitted == was.fitted and result.visit.runs.last()?.sample.reading == reading
      :amend(reading, seen) => is_permutation(result.visit.fitted, seen else was.fitted)
        and result.visit.runs.size == was.runs.size
        and result.visit.runs.last()?.sample.reading == reading
        and result.visit.kit == was.kit
      :confirm(none) => was.step is :fit(_, layout) and result.visit.fitted == layout
      :confirm(some(listed)) => is_permutation(result.visit.fitted, listed)
      :change_kit(kit, seen, lost) => result.visit.fitted == (seen else was.fitted)
        and result.visit.kit == kit
        and result.visit.lost == (lost else was.lost)
      :change_holes(blocked, seen) =>
        result.visit.fitted == (seen else was.fitted) and result.visit.blocked == blocked
      :stop(seen) => result.visit.fitted == (seen else was.fitted) and result.visit.runs == was.runs
    }
  }

  claim if succeeds { (result.visit.step is :stopped) == (event is :stop(_)) }
  claim if succeeds and event is not :stop(_) and was.step is not :fit(_, _) {
    is_permutation(result.visit.fitted, was.fitted)
  }

  claim if succeeds and event is not :change_holes(_, _) { result.visit.blocked == was.blocked }
  claim if succeeds and event is not :change_kit(_, _, _) {
    (result.visit.kit, result.visit.lost) == (was.kit, was.lost)
  }

  // An instruction may be partly carried out, so it's only dropped if someone says what's on.
  claim if succeeds and was.step is :fit(_, _) and event is not :confirm(_) {
    listed_weights(event) is some(listed) and is_permutation(result.visit.fitted, listed)
  }

  if step != row.step_number { fail refusal_error(:wrong_step) }

  var visit = copy row.visit
  apply(edit visit, event) catch e {
    match e {
      Refusal(refusal) => fail refusal_error(refusal)
      Misfit(misfit) => fail misfit_error(misfit)
    }
  }

  ended = if visit.has_ended() { some(now) } else { none }
  VisitRow { ..row, step_number: row.step_number + 1, ended, visit }
}

spec fn is_acceptable(visit: Visit, event: Event) -> Bool {
  match event {
    :record(reading) => visit.step is :measure(_) and reading.size == visit.profile.planes.size
    :amend(reading, seen) => visit.can_amend(reading, seen)
    :confirm(seen) => visit.can_confirm(seen)
    :change_kit(kit, seen, lost) => visit.can_change_kit(kit, seen, lost)
    :change_holes(blocked, seen) => visit.can_change_holes(blocked, seen)
    :stop(seen) => visit.can_stop(seen)
  }
}

spec fn listed_weights(event: Event) -> Layout? {
  match event {
    :record(_) => none
    :amend(_, seen) | :confirm(seen) | :stop(seen) => seen
    :change_kit(_, seen, _) | :change_holes(_, seen) => seen
  }
}

fn apply(edit visit: Visit, event: Event) {
  match event {
    :record(reading) => visit.record(reading)
    :amend(reading, seen) => visit.amend(reading, seen)
    :confirm(seen) => visit.confirm(seen)
    :change_kit(kit, seen, lost) => visit.change_kit(kit, seen, lost)
    :change_holes(blocked, seen) => visit.change_holes(blocked, seen)
    :stop(seen) => visit.stop(seen)
  }
}

fn doubt_error(doubt: Doubt) -> error.Error {
  match doubt {
    :left_unsafe => error.conflict(
      "Do not run the machine: the last visit left unsafe weights on. Put that right, and list the weights that are then on in `found`.",
      code: "weights_unknown",
    )
    :planes_revised => error.conflict(
      "The planes have been revised, so list the weights that are on in `found`.",
      code: "weights_unknown",
    )
    :left_overloaded => error.conflict(
      "The last visit left a hole overloaded, so list the weights that are on in `found`.",
      code: "weights_unknown",
    )
  }
}

fn still_unsafe_error() -> error.Error {
  error.conflict(
    "Do not run the machine: the last visit left unsafe weights on, and those in `found` are unsafe too. Put that right, and list them again.",
    code: "unsafe_weights",
  )
}

fn refusal_error(refusal: Refusal) -> error.Error {
  match refusal {
    :wrong_step => error.conflict("The visit isn't waiting for that.", code: "wrong_step")
    :wrong_sensors =>
      error.bad_request("A reading has one vibration for each plane.", code: "wrong_sensors")
    :weights_unknown => error.conflict(
      "An instruction is waiting, so list the weights that are on in `fitted`.",
      code: "weights_unknown",
    )
    :unsafe_weights => error.conflict(
      "Do not run the machine: those weights are an unsafe change. Put that right in the free holes and list them again, or stop the visit.",
      code: "unsafe_weights",
    )
    :hole_blocked =>
      error.conflict("`fitted` changes what's in a blocked hole.", code: "hole_blocked")
    :reading_too_old => error.conflict(
      "That reading was sent before readings could be amended.",
      code: "reading_too_old",
    )
  }
}

fn misfit_error(misfit: Misfit) -> error.Error {
  match misfit {
    :no_such_hole => error.bad_request(
      "A weight is in a hole that the profile doesn't have.",
      code: "no_such_hole",
    )
    :no_such_hole_to_block => error.bad_request(
      "A blocked hole is one that the profile doesn't have.",
      code: "no_such_hole",
    )
    :over_limit => error.bad_request("A hole would hold more than its limit.", code: "over_limit")
    :not_available => error.bad_request(
      "A weight is neither in the kit nor one that was found, or it's listed as lost.",
      code: "not_available",
    )
    :lost_but_not_found =>
      error.bad_request("`lost` lists more of a size than were found.", code: "not_available")
    :too_many_weights => error.bad_request("There are too many weights.", code: "too_many_weights")
  }
}
