// Takes the built server through three visits with the largest profile, kit and number of weights.
// It's run in an empty folder, with the program's path in PROGRAM, a free port in PORT, and its
// address in URL.
import exec
import json { Json }
import settings
import web

type Grams = Decimal(2)

data Hole is Json { degrees: Int, max_grams: Grams }
data Plane is Json { name: Text, radius_mm: Int, holes: List<Hole> }
data Supply is Json { grams: Grams, count: Int }
data Vibration is Json { amplitude: F64, degrees: F64 }
data Login is Json { token: Text }
data Machine is Json { id: Text }
data Weight is Json { plane: Int, hole: Int, grams: Grams }
data Place is Json { plane: Int, hole: Int }
data Instruction is Json { remove: List<Weight>, fit: List<Weight> }

data Visit is Json {
  id: Text,
  step: Int,
  status: Text,
  fitted: List<Weight>,
  blocked: List<Place>,
  lost: List<Supply>,
  instruction: Instruction?,
}

data Report is Json { passed: Bool, unsafe: Bool, fitted: List<Weight> }

// Starts the server, and waits until it says that it's ready.
fn start() -> exec.Child {
  program = settings.program("PROGRAM") else panic("PROGRAM isn't set")
  options = exec.Start {
    output: :pipe,
    error: :inherit,
    overrides: exec.any_environment(),
    env: [
      exec.Variable { name: "ADMIN_NAME", value: "boss" },
      exec.Variable { name: "ADMIN_PASSWORD", value: "a long password" },
    ],
  }

  :started(server) = exec.start(program, options) else panic("the server didn't start")
  if Exec.stream(server, :output)?.next() is none { panic("the server didn't start") }
  server
}

fn largest_profile() -> Text {
  holes = List.filled_by(72, i => Hole { degrees: 5 * i, max_grams: 12 })
  json.object()
    .put("name", "Mine fan")
    .put("rotor_kg", 5000)
    .put("rpm", 1480)
    .put("unit", "mm/s")
    .put("tolerance", 1)
    .put("planes", List.filled(2, Plane { name: "wheel", radius_mm: 300, holes }))
    .finish()
}

// Nearly every weight has a size of its own, which gives the search the most to try.
fn largest_visit() -> Text {
  kit = List.filled_by(24, i => Supply { grams: Grams.units(37 * (i + 1)), count: 10_000 })
  found = List.filled_by(64, i => Weight {
    plane: 1 + i % 2,
    hole: i + 1,
    grams: Grams.units(4 * (i + 1)),
  })

  json.object().put("kit", kit).put("found", found).finish()
}

// Each end is about 140 g out, and shakes the other's bearing a third as much as its own.
fn reading(fitted: [Weight]) -> List<Vibration> {
  unbalance: List<Weight> = [
    Weight { plane: 1, hole: 9, grams: 150 },
    Weight { plane: 2, hole: 30, grams: 130 },
  ]
  everything = unbalance + fitted
  List.filled_by(2, sensor => {
    var x = 0.0, y = 0.0
    for weight in everything {
      size = F64(weight.grams) * if weight.plane == sensor + 1 { 0.3 } else { 0.1 }
      angle = F64(5 * (weight.hole - 1)).to_radians()
      x += size * angle.cos()
      y += size * angle.sin()
    }

    Vibration {
      amplitude: ((x * x + y * y).sqrt() * 100).round() / 100,
      degrees: (y.atan2(x).to_degrees().round() + 360) % 360,
    }
  })
}

// The quarter of each plane's holes around its heavy spot, listed so many times over that the body
// is nearly as large as it may be. With many more, the 64 weights couldn't balance this rotor.
fn largest_blocking(visit: Visit) -> Text {
  blocked = List.filled_by(2800, i => Place { plane: 1 + i % 2, hole: 1 + i % 2 * 20 + i / 2 % 18 })
  json.object().put("step", visit.step).put("blocked", blocked).put("fitted", visit.fitted).finish()
}

fn measure(api: web.Client, visit: Visit) -> Visit {
  body = json.object().put("step", visit.step).put("reading", reading(visit.fitted))
  api.post_json<Visit>("/visits/{visit.id}/readings", body.finish())
}

// Sends a reading that's far too large, and then puts it right.
fn mistype_and_amend(api: web.Client, visit: Visit) -> Visit {
  right = reading(visit.fitted)
  wrong = right.map(each => Vibration { ..each, amplitude: each.amplitude.ceil() * 10 + 10 })
  sent = json.object().put("step", visit.step).put("reading", wrong)
  next = api.post_json<Visit>("/visits/{visit.id}/readings", sent.finish())
  var body = json.object().put("step", next.step).put("reading", right)
  if next.status == "fit" { body = body.put("fitted", next.fitted) }
  api.post_json<Visit>("/visits/{visit.id}/amend", body.finish())
}

fn confirm(api: web.Client, visit: Visit) -> Visit {
  api.post_json<Visit>("/visits/{visit.id}/confirm", json.object().put("step", visit.step).finish())
}

fn confirm_by_listing(api: web.Client, visit: Visit) -> Visit {
  body = json.object().put("step", visit.step).put("fitted", followed(visit))
  api.post_json<Visit>("/visits/{visit.id}/confirm", body.finish())
}

// The weights that are on once the instruction has been carried out.
fn followed(visit: Visit) -> List<Weight> {
  told = visit.instruction else panic("there's no instruction")
  for weight in told.remove + told.fit {
    if visit.blocked.has(Place { plane: weight.plane, hole: weight.hole }) {
      panic("that hole is blocked")
    }
  }

  var fitted = visit.fitted + told.fit
  for weight in told.remove {
    _ = fitted.remove(fitted.find(weight) else panic("it isn't on"))
  }

  fitted
}

fn approved_machine(api: web.Client) -> Text {
  machine = api.post_json<Machine>("/machines", largest_profile()).id
  _ = api.post_json<Machine>("/machines/{machine}/approval", `{"revision":1}`)
  machine
}

fn start_visit(api: web.Client, machine: Str) -> Visit {
  api.post_json<Visit>("/machines/{machine}/visits", largest_visit())
}

fn kill_and_restart(api: web.Client, edit server: exec.Child, visit: Visit) {
  _ = exec.stop(server, :kill, 0s)
  server = start()
  if api.get_json<Visit>("/visits/{visit.id}") != visit { panic("a step was lost") }
}

fn check_passed(api: web.Client, visit: Visit) {
  report = api.get_json<Report>("/visits/{visit.id}/report")
  if not report.passed { panic("the visit didn't pass") }
  if report.fitted != visit.fitted.sorted_by(weight => (weight.plane, weight.hole, weight.grams)) {
    panic("the report has other weights")
  }
}

// The engineer does as they're told. The server is killed while the second trial waits to be run.
fn balance_plainly(api: web.Client, edit server: exec.Child) {
  first_trial = confirm(api, measure(api, start_visit(api, approved_machine(api))))
  var visit = confirm(api, measure(api, first_trial))
  kill_and_restart(api, edit server, visit)
  while visit.status is "fit" | "measure" {
    visit = if visit.status == "fit" { confirm(api, visit) } else { measure(api, visit) }
  }

  check_passed(api, visit)
}

// Each reading is mistyped and then amended, and each confirmation lists the weights. Once the
// first trial has been run, holes are blocked and the server is killed.
fn balance_with_setbacks(api: web.Client, edit server: exec.Child) {
  told = mistype_and_amend(api, start_visit(api, approved_machine(api)))
  tried = mistype_and_amend(api, confirm_by_listing(api, told))
  var visit = api.post_json<Visit>("/visits/{tried.id}/holes", largest_blocking(tried))
  if visit.blocked.size != 36 { panic("other holes are blocked") }
  kill_and_restart(api, edit server, visit)
  while visit.status is "fit" | "measure" {
    visit = if visit.status == "fit" {
      confirm_by_listing(api, visit)
    } else {
      mistype_and_amend(api, visit)
    }
  }

  check_passed(api, visit)
}

// Every found weight is lost, and the stop is unsafe. The next visit lists safe weights.
fn lose_everything_and_stop(api: web.Client) {
  machine = approved_machine(api)
  first = start_visit(api, machine)
  told = mistype_and_amend(api, first)
  lost = first.fitted.map(weight => Supply { grams: weight.grams, count: 1 })
  kit = json.object()
    .put("step", told.step)
    .put("kit", List<Supply>())
    .put("fitted", List<Weight>())
    .put("lost", lost)
  bare = api.post_json<Visit>("/visits/{told.id}/kit", kit.finish())
  if bare.lost != lost or bare.status != "measure" { panic("there's no new baseline") }

  heavy = first.fitted.map(weight => Weight { ..weight, grams: 100_000 })
  stop = json.object().put("step", bare.step).put("fitted", heavy)
  _ = api.post_json<Visit>("/visits/{bare.id}/stop", stop.finish())
  if not api.get_json<Report>("/visits/{bare.id}/report").unsafe { panic("there's no warning") }
  _ = start_visit(api, machine)
}

fn main() {
  url = settings.url("URL") else panic("URL isn't set")
  var api = web.Client { site: web.site(url) }, server = start()
  token = api.post_json<Login>("/login", `{"name":"boss","password":"a long password"}`).token
  api.auth = web.bearer_from_secret(copy token, url)
  balance_plainly(api, edit server)
  balance_with_setbacks(api, edit server)
  lose_everything_and_stop(api)
  if exec.stop(server, :term, 10s) is not :exited(0) { panic("the server didn't stop cleanly") }
}
