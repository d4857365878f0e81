// Starting and listing visits, and which error a step gets when it can't be taken.
import server/scenarios
import ../main { with_server }
import ../samples {
  ample_kit, fan, holes, kit_of, narrow_rotor, ring, roomy_fan, weight, wide_rotor,
}
import ../weights { Weight }
import ./client {
  amend, answer, approved_machine, hire, is_refused, is_unchanged, kiln_fan, log_in, send,
  start_visit, typed,
}

test "a visit needs an approved profile, and found weights that fit it" with scenarios {
  with_server(() => {
    ann = hire("ann")
    draft = "/machines/{ann.post("/machines", kiln_fan()).text_at("id")}"
    expect start_visit(ann, draft).text_at("error") == "not_approved"

    machine = approved_machine(fan([ring(8, 60)]))
    expect start_visit(ann, machine, found: [weight(1, 9, 5)]).text_at("error") == "no_such_hole"
    expect start_visit(ann, machine, found: [weight(1, 8, 61)]).text_at("error") == "over_limit"

    id = start_visit(ann, machine).text_at("id")
    expect ann.get("/visits/{id}").text_at("status") == "measure"
    expect ann.get("{machine}/visits").text_at("items.0.id") == id
    expect log_in("boss").put(machine, kiln_fan()).text_at("error") == "visit_open"
  })
}

test "a machine's visits are listed from the newest, a page at a time" with scenarios {
  with_server(() => {
    (ann, machine) = (hire("ann"), approved_machine(roomy_fan()))
    ids = List.filled_by(3, _ => answer(ann, start_visit(ann, machine), "stop").text_at("id"))
    page = ann.get("{machine}/visits?limit=2")
    expect page.int_at("items.size") == 2
    expect (page.text_at("items.0.id"), page.text_at("items.1.id")) == (ids[2], ids[1])

    rest = ann.get("{machine}/visits?limit=2&from={page.text_at("next")}")
    expect rest.int_at("items.size") == 1 and rest.text_at("items.0.id") == ids[0]
    expect rest.json_at("next") == "null"
    for limit in [0, 201] {
      expect ann.get("{machine}/visits?limit={limit}").status() == 400
    }
  })
}

test "a step is answered once, by its engineer, in turn" with scenarios {
  with_server(() => {
    (ann, bob, sue) = (hire("ann"), hire("bob"), hire("sue", "supervisor"))
    rotor = narrow_rotor()
    first = start_visit(ann, approved_machine(fan(rotor.planes)))
    expect send(bob, first, rotor.read([])).status() == 403
      and send(sue, first, rotor.read([])).status() == 403
    expect answer(ann, first, "confirm").text_at("error") == "wrong_step"
    expect send(ann, first, wide_rotor().read([])).text_at("error") == "wrong_sensors"

    running = answer(ann, send(ann, first, rotor.read([])), "confirm")
    expect send(ann, first, rotor.read([])).text_at("error") == "wrong_step"
    expect answer(bob, running, "stop").status() == 403
    expect answer(sue, running, "stop").text_at("status") == "stopped"
  })
}

test "weights that aren't available get their 400 before a blocked hole's 409" with scenarios {
  with_server(() => {
    (ann, machine) = (hire("ann"), approved_machine(roomy_fan()))
    trial = send(ann, start_visit(ann, machine, ample_kit(), blocked: holes([5])), typed(8))
    strange: List<Weight> = [weight(1, 5, 25)]
    for refused in [
      answer(ann, trial, "confirm", fitted: strange),
      answer(ann, trial, "kit", kit: ample_kit(), fitted: strange),
      amend(ann, trial, typed(8), fitted: strange),
    ] {
      expect is_refused(refused, 400, "not_available")
    }

    expect is_unchanged(ann, trial)
  })
}

test "a request's other fields are checked before the weights that it lists" with scenarios {
  with_server(() => {
    (ann, machine) = (hire("ann"), approved_machine(roomy_fan()))
    trial = send(ann, start_visit(ann, machine, ample_kit(), blocked: holes([5])), typed(8))
    two = wide_rotor().read([])
    expect is_refused(amend(ann, trial, two), 409, "weights_unknown")
    expect is_refused(amend(ann, trial, two, fitted: [weight(1, 5, 25)]), 400, "wrong_sensors")

    nowhere: List<Weight> = [weight(1, 9, 20)]
    lost = answer(ann, trial, "kit", kit: ample_kit(), lost: kit_of(1, [20]), fitted: nowhere)
    expect lost.text_at("message") == "`lost` lists more of a size than were found."
    expect answer(ann, trial, "holes", blocked: holes([9]), fitted: nowhere).text_at("message")
      == "A blocked hole is one that the profile doesn't have."
    expect is_unchanged(ann, trial)
  })
}
