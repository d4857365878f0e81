# Fan Balancing Guide

An HTTP service that leads a field engineer through balancing a fan. It asks for a reading, proposes a trial weight for each end of the shaft, and works out a correction by influence coefficients. It splits that across the real holes with the weights in the engineer's kit, and asks for more runs until the reading passes. A correction that would be unsafe in one go is made in several. It works around holes that are blocked and weights that are lost, carries on from other weights if the engineer fitted those instead, and lets them put right a mistyped reading. Supervisors approve each machine's profile, and can save a visit's measured response so that later visits need no trials.

## Running it

    stet build
    ADMIN_NAME=boss ADMIN_PASSWORD='a long password' tmp/main

It listens at `HOST` and `PORT` (127.0.0.1:8080), and keeps its data in `DATA` (data/). Before other machines reach it, set `HOSTS` to its names and put it behind TLS.

Here is a whole visit, in another terminal:

```sh
field() { python3 -c "import json, sys; print(json.load(sys.stdin)['$1'])"; }
post() { curl -s "127.0.0.1:8080$1" -H "Authorization: Bearer $TOKEN" --json "$2"; }
TOKEN=$(curl -s 127.0.0.1:8080/login --json '{"name": "boss", "password": "a long password"}' | field token)

FAN=$(post /machines '{"name": "Kiln fan", "rotor_kg": 150, "rpm": 1480, "unit": "mm/s", "tolerance": 1,
  "planes": [{"name": "wheel", "radius_mm": 300, "holes": [
    {"degrees": 0, "max_grams": 60}, {"degrees": 90, "max_grams": 60},
    {"degrees": 180, "max_grams": 60}, {"degrees": 270, "max_grams": 60}]}]}' | field id)
post /machines/$FAN/approval '{"revision": 1}' | field approval
VISIT=$(post /machines/$FAN/visits '{"kit": [{"grams": 20, "count": 4}, {"grams": 30, "count": 4}]}' | field id)

post /visits/$VISIT/readings '{"step": 1, "reading": [{"amplitude": 7.2, "degrees": 214}]}' | field say
# … Fit 20 g in wheel hole 1 (0°). …
post /visits/$VISIT/confirm '{"step": 2}' | field say
post /visits/$VISIT/readings '{"step": 3, "reading": [{"amplitude": 4.5, "degrees": 244}]}' | field say
# … Take 20 g out of wheel hole 1 (0°). Fit 30 g in wheel hole 1 (0°). Fit 20 g in wheel hole 2 (90°). …
post /visits/$VISIT/confirm '{"step": 4}' | field say
post /visits/$VISIT/readings '{"step": 5, "reading": [{"amplitude": 0.3, "degrees": 80}]}' | field say
curl -s 127.0.0.1:8080/visits/$VISIT/report -H "Authorization: Bearer $TOKEN"
```

Planes and holes are numbered from 1, in the profile's order. A weight is `{"plane", "hole", "grams"}`, a blocked hole is `{"plane", "hole"}`, and a reading has one vibration for each plane's bearing. **Count the holes' angles in the direction in which moving a weight raises the meter's phase.** Their zero needn't match the meter's, but keep the sensors and the phase mark in the same places, and the speed the same, for every run and for as long as a response is saved.

## Routes

| Route | Who | Body, or what it does |
|-|-|-|
| `POST /login` | anyone | `name`, `password` |
| `POST /logout`, `POST /password` | signed in | The second takes `old_password`, `password` |
| `GET /people`, `/machines`, `/machines/:id/visits` | signed in | Lists, with `?limit=` and `?from=` the last page's `next` |
| `POST /people` | supervisor | `name`, `password`, `role`: `engineer`, `supervisor` or `admin` |
| `DELETE /people/:id` | supervisor | Disables someone of a lower role |
| `POST /machines` | signed in | A profile, which starts as a draft |
| `GET /machines/:id`, `/visits/:id` | signed in | Shows one |
| `PUT /machines/:id` | signed in, or a supervisor once it's approved | A profile, which becomes a new draft revision |
| `POST /machines/:id/approval` | supervisor | `revision` |
| `PUT`, `DELETE /machines/:id/response` | supervisor | Saves the trials of a passed `visit`, or withdraws them |
| `POST /machines/:id/visits` | signed in | `kit`, and optionally `found` (the weights already on), `blocked` (the holes that can't be used) and `fresh_trials` |
| `POST /visits/:id/readings` | its engineer | `step`, `reading` |
| `POST /visits/:id/amend` | its engineer | `step`, and a `reading` that replaces the last run's. If an instruction is waiting, also `fitted`. The run then shows `first_sent` too |
| `POST /visits/:id/confirm` | its engineer | `step`, once the instruction has been carried out, and optionally `fitted` (all the weights that are now on). Other weights are only run if they're safe and serve the purpose |
| `POST /visits/:id/kit` | its engineer | `step`, and the whole `kit`, including what's been fitted from it. Optionally `lost`, the whole list of found weights that can't be used any more, in a kit's form. If an instruction is waiting, also `fitted` (the weights that are on) |
| `POST /visits/:id/holes` | its engineer | `step`, and the whole list of `blocked` holes. If an instruction is waiting, also `fitted` |
| `POST /visits/:id/stop` | its engineer, or a supervisor | `step`, and `fitted` (whatever weights are in the holes, up to 64), which is optional unless an instruction is waiting |
| `GET /visits/:id/report` | signed in | The final report, once the visit has ended. `overloaded` lists each `{"plane", "hole"}` that's over its limit, by plane and then by hole. `unsafe` says whether it was stopped with unsafe weights on |

A visit's `status` says what's next, and `say` puts it in words: `measure`, `fit` (with an `instruction`), `stuck` (with a `dead_end`), `passed` or `stopped`. A `dead_end` is `unsafe_weights`, `corrections_failed`, `too_many_runs`, `no_usable_trial`, `planes_alike` or `no_better_weights`. Every visit and report shows `blocked`, by plane and then by hole, and every visit shows `lost`. Each request names the `step` that it answers, and gets 409 if the visit has moved on. A write may also carry an `idempotency-key` header. An error is `{"error": code, "message": text}`.

## After an unsafe stop

A stop's weights are unsafe if they'd be unsafe as a new baseline, and none of that visit's runs had exactly them. The next visit then needs a `found` that would have been safe at that stop. **The check has limits:**
- It only judges the weights that are listed, and only as a change within the stopped visit. It doesn't know how much the fan shakes, or what earlier visits ran.
- It goes by the profile of the stopped visit, even if the speed or the mass has been revised since. If the planes have been revised, even just a name, any `found` is trusted.
- It only looks at the machine's last visit. After a pass or a safe stop, any `found` is trusted, as it is on a first visit.
- Before any run, it counts from the weights that the visit started with. So several visits that are each stopped before a run can add up to an unsafe change.
- A visit that an earlier build had already started isn't checked against the stop before it.

## What's proved, and what isn't

The *base* is the run that the guide calculates its trials and corrections from.

**Proved of every visit and trial,** since they're claims on those types
- Following an `instruction` takes off only weights that are on, uses only holes that exist, leaves each within its limit, and uses no more of a size than the kit and the found weights supply, less those that are listed as `lost`. For the weights that the search picks, the holes, limits and supply are checked on every call.
- No `instruction` changes what's in a blocked hole, not even an undo. There's no instruction, and no dead end but `unsafe_weights`, while a blocked hole holds something other than it did in the base, or the base's weights aren't all available.
- A trial is only kept, in a visit or a saved response, if it clearly changed the reading and changed no weight on the other plane. If no amplitude moved by a quarter of the worst one and no phase by 15°, the change is never clear. If an amplitude did move by that much, or the worst one turned by 15° without falling, it always is.
- Each trial that a visit keeps came with its saved response, or is two of its recorded runs, of which the second was made as that plane's trial.
- The base and the kept trials never hold a reading that an amendment has replaced.
- A correction is only asked for when there's a kept trial, and on a plane without one it leaves the weights as they were before the trials.
- After three corrections with the verdict `unexpected`, no new trial or correction is asked for, even after a change of kit or holes, unless an amendment changes one of those verdicts. Giving that verdict is only tested.
- Only a stopped visit can have an overloaded hole, or a weight that's neither from the kit nor found. So no visit starts with an overloaded hole.
- A visit has passed only if its last reading has every sensor within tolerance, and was recorded with the final weights on.

**Proved of every route,** as rules of the store
- A visit starts with no runs, with nothing lost, and with the weights that were found. Those change only while an instruction is waiting, or when it's stopped. Runs are added one at a time, when one is asked for and with the weights that are then on. Only the last one ever changes, and only in its reading and verdict, and its `first_sent` is then the reading that it was added with. A visit that has ended never changes.
- After an unsafe stop, the next visit doesn't start with weights that would also have been unsafe at that stop, unless the planes have been revised. They're judged by the check below.
- Only a supervisor approves a profile or saves a response, and a changed profile is a draft again. A visit uses only what was approved when it started, and records that revision.
- A saved response is the trials of a passed visit to the same revision of the same machine.
- Only its engineer carries a visit on, though a supervisor may stop it.
- No visit starts, and no profile changes, while the machine has an open visit. Machines and visits are never deleted.

**Proved of the functions that today's routes call**
- A new visit has the `kit`, `found` weights and `blocked` holes that were listed, and the saved response unless `fresh_trials` is set.
- Without `found`, it has the weights that the machine's last visit left on. It's refused if they overload a hole, or if there were some and the planes have changed since. Without `blocked`, it has that visit's blocked holes, or none if the planes have changed.
- A reading, amendment, confirmation, kit, list of holes or stop is accepted just when it names the current step and is valid at that step, and the step's number then goes up. The visit records exactly what was sent, or the instruction's weights after a plain confirmation.
- A new kit and the remaining found weights need only cover the weights that are on. No other request changes the kit or `lost`.
- Only a list of holes changes which are blocked, and no confirmation or change of kit alters what's in one.
- Other weights that are confirmed in place of a safe instruction's are run, under the same purpose, just when they're safe and are judged to serve it. Otherwise the visit still waits for the weights that it asked for. That judgment, of half a trial or a tenth's gain, is only tested.
- An amendment is never refused for what its reading shows. It adds no run, and leaves the kit and the blocked holes as they are. The run's verdict and the base come from the new reading, and from what the guide knew just before that run. The visit passes just when the new reading is within tolerance and that run's weights are on.
- If a reading is amended before anything else is done, the next step is the same whatever it replaced. That's only tested for a later amendment, such as one after a confirmation. It's also only tested that the right trials are kept, and that the result is as if the reading had been typed right.
- A stop takes any list of up to 64 weights in holes that exist.
- An instruction that isn't confirmed is only dropped if the request lists the weights that are on, and the visit then has just those.
- A new reading within tolerance always passes.
- The report lists exactly the fitted weights, and the overloaded and blocked holes, says whether those weights are unsafe, and has the visit's own revision, profile, people, outcome and first reading. Any final reading is the last one, taken with those weights on.

**Proved of the guide's decisions, one at a time.** It's only tested that a visit gives the guide the right run and counts, and acts on its answer.
- A clear trial is accepted. One that isn't clear changes neither the base nor the kept trials.
- If the rotor can't go back to the base, the next step is a new baseline if that's safe, and otherwise `unsafe_weights`. A new baseline becomes the base, and drops no trial by itself.
- If the base's weights are on, in any order, the guide only asks for an undo when it has decided on a fresh reading of them. Deciding that is only tested.
- Short of the limit on runs, the guide doesn't give up while it has a trial that no correction has borne out, unless it has already dropped its trials once to measure again. Judging what a correction bears out is only tested. A dead end is no proof that the fan can't be balanced with the kit.
- After three failed corrections, it gives an undo or `corrections_failed`, unless a new baseline is needed first. It never gives that dead end sooner.

The proofs trust the server library's store and sign-in. They stop short of HTTP and JSON, so it's only tested that a route passes these functions what was sent, and replies with what they return.

**Checked at run time**
- The quotas, and that each new visit has a higher id than its machine's earlier ones.
- That a change of weights is safe: counted from the base, a plane's net weight changes by no more than the safe maximum, and no hole gains a weight that's heavier than that. The check is proved to mean this, and these are proved to have passed it:
  - each instruction for a trial or a correction, including one that follows an amendment;
  - each trial or correction that's run after a confirmation, whatever weights it lists;
  - each new baseline, on the planes whose weights have changed, unless an earlier build had left an unsafe run waiting.
- The same check is made when a trial or a correction needs no instruction, because its weights are already on after an amendment or a change of kit or holes. That such a run has passed it isn't proved.

**Not checked for safety**
- An undo, which goes back to weights that have been run.
- A visit's first run, unless it follows an unsafe stop.

**Only tested**
- That corrections work: against worked examples, on simulated rotors with noise, mistyped readings (amended or not) or a seized trial weight, and in safe steps on rotors that are up to seven times their safe maximum out. The split is a search, which may miss the best layout and give up although some weights would pass. It's compared with trying every layout on small rotors.
- The size of trial weights, and the formulas for a net weight and the safe maximum. A simulated engineer works out the pull of each trial, correction and new weight separately, and checks on bare rotors that the guide doesn't run out of trials while a stack of one size is safe and a quarter heavier. On rotors with found weights, they check the same of taking one off.
- That the order of `fitted` makes no difference to the next step. Where two layouts are equally good, the search's choice may go by the order of the base's weights.
- The words in `say`, including the warnings not to run the machine. The simulated engineer acts on the words alone, has to end up doing exactly the `instruction`, and refuses to touch a blocked hole.
- That a valid request to start a visit or save a response is accepted, which error a refused one gets, and that a visit stops asking for runs.
- Which roles count as a supervisor, and that an approval names the one who gave it.
- Managing people, and what happens in races and crashes.

Nothing can check that an engineer really did what they confirmed.
