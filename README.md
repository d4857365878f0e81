# Fan Balancing Guide

An industrial fan shakes when its mass is slightly off center. This HTTP service leads a field engineer through putting that right. It asks for a reading of the vibration, proposes a trial weight, and works out from the change which weights belong in which bolt holes. It goes on until a reading passes, and then gives a report of the weights that are on the fan.

It uses only the weights that the engineer has, and works around holes that are blocked. The engineer can fit other weights than the ones it asked for, or put right a mistyped reading. A supervisor approves each machine's profile, and can save what one visit's trials measured, so that later visits need none.

## How a visit goes

A *visit* is one engineer's work on one machine. The machine's *profile* describes one or two *planes*, each a ring of holes at one end of the shaft. In a *run*, the engineer starts the machine and sends a reading, which has one vibration for each plane's bearing. Each run has one of four purposes.

- A *baseline* measures the fan as it is. The first run is one.
- A *trial* changes the weights on one plane, to see how the fan responds. The guide *keeps* a trial if it clearly changed the reading, and otherwise asks for a heavier one.
- A *correction* tries the weights that the kept trials say should stop the shaking. If that much weight would be unsafe in one go, there are several.
- An *undo* goes back to earlier weights, and measures them again.

The guide calculates from one run, which is called the *base*. That's the baseline at first, and then each undo, and each correction that did no harm. If a blocked hole or a lost weight means that the fan can't go back to the base's weights, the guide asks for a new baseline.

Each run gets a `verdict`, which says what it showed. A reading within tolerance is `passed`. Otherwise a baseline or an undo is `measured`, a trial is `trial_accepted` or `trial_too_small`, and a correction is `improved`, or `unexpected` if it failed to work as predicted.

## Running a visit

Build the server, and start it with a name and a password for its first admin.

    stet build
    ADMIN_NAME=boss ADMIN_PASSWORD='a long password' tmp/main

It listens at `HOST` and `PORT` (127.0.0.1:8080), and keeps its data in `DATA` (data/). Before other machines reach it, set `HOSTS` to its names and put it behind TLS.

Here is a whole visit, to paste into another terminal. It needs curl and Python, and each `#>` line shows what the command above it prints.

```sh
field() { python3 -c "import json, sys; print(json.load(sys.stdin)['$1'])"; }
get() { curl -s "127.0.0.1:8080$1" -H "Authorization: Bearer $TOKEN"; }
post() { curl -s "127.0.0.1:8080$1" -H "Authorization: Bearer $TOKEN" --json "$2"; }
TOKEN=$(curl -s 127.0.0.1:8080/login --json '{"name": "boss", "password": "a long password"}' | field token)

# Describe the fan, and approve its profile.
FAN=$(post /machines '{"name": "Kiln fan", "rotor_kg": 150, "rpm": 1480, "unit": "mm/s", "tolerance": 1,
  "planes": [{"name": "wheel", "radius_mm": 300, "holes": [
    {"degrees": 0, "max_grams": 60}, {"degrees": 90, "max_grams": 60},
    {"degrees": 180, "max_grams": 60}, {"degrees": 270, "max_grams": 60}]}]}' | field id)
post /machines/$FAN/approval '{"revision": 1}' > /dev/null

# Start a visit with the weights in the kit, and send the first reading.
VISIT=$(post /machines/$FAN/visits '{"kit": [{"grams": 20, "count": 4}, {"grams": 30, "count": 4}]}' | field id)
post /visits/$VISIT/readings '{"step": 1, "reading": [{"amplitude": 7.2, "degrees": 214}]}' | field say
#> Stop and isolate the machine for a trial. Fit 20 g in wheel hole 1 (0°). Check that the rotor has 1 weight in all, and confirm.
post /visits/$VISIT/confirm '{"step": 2}' | field say
#> Run the machine at 1480 rpm, and send each sensor's amplitude in mm/s and its phase.
post /visits/$VISIT/readings '{"step": 3, "reading": [{"amplitude": 4.5, "degrees": 244}]}' | field say
#> Stop and isolate the machine for a correction. Take 20 g out of wheel hole 1 (0°). Fit 30 g in wheel hole 1 (0°). Fit 20 g in wheel hole 2 (90°). Check that the rotor has 2 weights in all, and confirm.
post /visits/$VISIT/confirm '{"step": 4}' | field say
#> Run the machine at 1480 rpm, and send each sensor's amplitude in mm/s and its phase.
post /visits/$VISIT/readings '{"step": 5, "reading": [{"amplitude": 0.3, "degrees": 80}]}' | field say
#> The reading passes. Leave the weights as they are.
get /visits/$VISIT/report | field fitted
#> [{'plane': 1, 'hole': 1, 'grams': 30.0}, {'plane': 1, 'hole': 2, 'grams': 20.0}]
```

Planes and holes are numbered from 1, in the profile's order. A weight is `{"plane", "hole", "grams"}`, and a blocked hole is `{"plane", "hole"}`. **Count the holes' angles in the direction in which moving a weight raises the meter's phase.** Their zero needn't match the meter's, but keep the sensors and the phase mark in the same places, and the speed the same, for every run and for as long as a response is saved.

## Routes

| Route | Who | Body, or what it does |
|-|-|-|
| `POST /login` | anyone | `name`, `password` |
| `POST /logout`, `POST /password` | signed in | The second takes `old_password`, `password` |
| `GET /people`, `/machines`, `/machines/:id/visits` | signed in | Lists, with `?limit=` and `?from=` the last page's `next` |
| `POST /people` | supervisor | `name`, `password`, `role`: `engineer`, `supervisor` or `admin` |
| `DELETE /people/:id` | supervisor | Disables someone of a lower role |
| `POST /machines` | signed in | A profile, which starts as a draft |
| `GET /machines/:id`, `/visits/:id` | signed in | Shows one |
| `PUT /machines/:id` | signed in, or a supervisor once it's approved | A profile, which becomes a new draft revision |
| `POST /machines/:id/approval` | supervisor | `revision` |
| `PUT`, `DELETE /machines/:id/response` | supervisor | Saves the trials of a passed `visit`, or withdraws them |
| `POST /machines/:id/visits` | signed in | `kit`, and optionally `found` (the weights already on), `blocked` (the holes that can't be used) and `fresh_trials` |
| `POST /visits/:id/readings` | its engineer | `step`, `reading` |
| `POST /visits/:id/amend` | its engineer | `step`, and a `reading` that replaces the last run's. If an instruction is waiting, also `fitted`. The run then shows `first_sent` too |
| `POST /visits/:id/confirm` | its engineer | `step`, once the instruction has been carried out, and optionally `fitted` (all the weights that are now on). Other weights are only run if they're safe and serve the purpose |
| `POST /visits/:id/kit` | its engineer | `step`, and the whole `kit`, including what's been fitted from it. Optionally `lost`, the whole list of found weights that can't be used any more, in a kit's form. If an instruction is waiting, also `fitted` (the weights that are on) |
| `POST /visits/:id/holes` | its engineer | `step`, and the whole list of `blocked` holes. If an instruction is waiting, also `fitted` |
| `POST /visits/:id/stop` | its engineer, or a supervisor | `step`, and `fitted` (whatever weights are in the holes, up to 64), which is optional unless an instruction is waiting |
| `GET /visits/:id/report` | signed in | The final report, once the visit has ended. `overloaded` lists each `{"plane", "hole"}` that's over its limit, by plane and then by hole. `unsafe` says whether it was stopped with unsafe weights on |

A visit's `status` says what's next, and `say` puts it in words. It's `measure`, `fit` (with an `instruction`), `stuck` (with a `dead_end`), `passed` or `stopped`. A `dead_end` is `unsafe_weights`, `corrections_failed`, `too_many_runs`, `no_usable_trial`, `planes_alike` or `no_better_weights`. Every visit and report shows `blocked`, by plane and then by hole, and every visit shows `lost`.

Each request names the `step` that it answers, and gets 409 if the visit has moved on. A write may also carry an `idempotency-key` header. An error is `{"error": code, "message": text}`.

A stop's weights are unsafe if they'd be an unsafe change as a new baseline, and none of that visit's runs had exactly them. The stop still succeeds, but the next visit then needs a `found` that would have been safe at that stop.

## What an engineer can rely on

What's called proved here holds for every input. The proofs trust the server library's store and sign-in. They stop short of HTTP and JSON, so it's only tested that a route passes on what was sent, and replies with the result. Nothing can check that you really did what you confirmed.

**You can carry out every instruction.** It's proved that an `instruction` takes off only weights that are on, uses only holes that exist, leaves each within its limit, and never changes what's in a blocked hole. It uses no more of a size than your kit and the found weights supply, less those that you've listed as lost. For the weights that the search picks, the holes, limits and supply are checked on every call. That the words in `say` match the instruction is only tested.

**You aren't asked to run an unsafe change of weights.** A plane's *safe maximum* is the weight that pulls as hard at speed as that plane's share of the rotor weighs. A change is safe if, counted from the base, it moves the plane's net weight by no more than that, and no hole gains a weight that's heavier than that.
- This is checked on every call. The check is proved to mean what's said above, but the formulas for a net weight and the safe maximum are only tested.
- It's proved that each instruction for a trial or a correction has passed the check, and so has each such run that follows a confirmation, whatever weights you listed. So has each new baseline, on the planes whose weights have changed, unless an earlier build had left an unsafe run waiting.
- The check is also made when a trial's or a correction's weights are already on, after an amendment or a change of kit or holes, but that isn't proved.
- It's proved that no visit starts with an overloaded hole, or with weights that fail the check after an unsafe stop. That check has limits, which are listed below.
- An undo isn't checked, since it goes back to weights that have been run. Nor is a visit's first run, unless it follows an unsafe stop.

**A trial that barely changed the reading is never used.** It's proved that a trial is only kept, in a visit or a saved response, if it clearly changed the reading and changed no weight on the other plane. A change is never clear if no amplitude moved by a quarter of the worst one and no phase by 15°. It always is if an amplitude did move by that much, or the worst one turned by 15° without falling. Each kept trial is two of the visit's own runs, or came with its saved response. A correction needs a kept trial, and leaves a plane without one as it was in the base.

**A pass is a real reading, and the report is exact.** It's proved that a visit passes only if its last reading is within tolerance at every sensor, and was taken with the final weights on. A new reading within tolerance always passes. The report lists exactly the fitted weights, and the overloaded and blocked holes, and says whether the weights are unsafe. It has the visit's own revision, profile, people, outcome and first reading, and any final reading was taken with the reported weights on. A visit that has ended never changes.

**The visit goes by what you tell it.** All of this is proved.
- A reading, amendment, confirmation, change of kit or holes, or stop is accepted just when it names the current step and is valid at that step. The visit then records what you sent, or the instruction's weights after a plain confirmation.
- The weights only change while an instruction is waiting, or at a stop. An instruction that you don't confirm is only dropped if you list the weights that are on. Each run is recorded with the weights that are then on.
- You can stop at any step, with any list of up to 64 weights in holes that exist. Only a stop can leave a hole overloaded, or list a weight that's neither from the kit nor found.
- A new kit and the remaining found weights need only cover the weights that are on. No other request changes the kit or `lost`, and only a list of holes changes which are blocked.
- A new visit has the kit, found weights and blocked holes that you list, nothing lost, and the saved response unless you ask for `fresh_trials`. Without `found`, it has the weights that the last visit left on. Without `blocked`, it has that visit's blocked holes, or none if the planes have changed.

**You can fit other weights.** It's proved that weights that you confirm in place of a safe instruction's are run just when they're safe and are judged to serve the same purpose. Otherwise the visit still waits for the ones that it asked for. That judgment is only tested.

**You can put right the last reading.** It's proved that an amendment is never refused for what its reading shows, and changes nothing in the runs but the last one's reading, verdict and `first_sent`. That run is judged again by what the guide knew before it, and neither the base nor a kept trial holds the reading that was replaced. If you amend before you do anything else, the next step is the same whatever you had typed. That's only tested for a later amendment. It's also only tested that the right trials are kept, and that the result is as if you had typed it right.

**Only approved profiles are used, by one engineer at a time.** It's proved of every route that only a supervisor approves a profile or saves a response, that a changed profile is a draft again, and that a visit uses only what was approved when it started. A saved response is the kept trials of a passed visit to the same revision of the same machine. Only its engineer carries a visit on, though a supervisor may stop it. No visit starts, and no profile changes, while the machine has an open visit. Machines and visits are never deleted. The quotas, and that each new visit sorts after its machine's earlier ones, are checked on every change.

**The guide gives up neither too soon nor too late.** It's proved that after three failed corrections a visit asks for no new trial or correction, unless an amendment changes one of those verdicts. The rest is proved of the guide's decisions one at a time, and it's only tested that a visit gives the guide the right facts and acts on its answer.
- It never gives the dead end `corrections_failed` before the third failure, and it always keeps a clear trial.
- If the fan can't go back to the base, the next step is a new baseline if that's safe, and otherwise `unsafe_weights`. A new baseline drops no trial by itself.
- Short of the limit on runs, it doesn't give up while it has a trial that no correction has borne out, unless it has already dropped its trials once to measure again.
- If the base's weights are on, in any order, it only asks for an undo when it has decided on a fresh reading of them.

## What's only tested

- That corrections work is tested against worked examples, and on simulated rotors with noise, mistyped readings, a seized trial weight, or up to seven times their safe maximum out. The search for weights is compared with trying every layout on small rotors.
- A simulated engineer tests the size of trials and the words in `say`. They act on the words alone, have to end up doing exactly the `instruction`, refuse to touch a blocked hole, and work out the pull of each change for themselves. They also check that the guide doesn't run out of trials while a clearly heavier stack of one size, or removal of one weight, is safe.
- It's only tested that the guide rightly judges whether a correction failed, which trials it bore out and when a fresh reading is needed, and that a visit stops asking for runs.
- It's only tested that the order of `fitted` makes no difference to the next step. Where two layouts are equally good, the search's choice may go by the order of the base's weights.
- Tests of the whole server cover which error a refused request gets, that a valid request to start a visit or save a response is accepted, which roles count as a supervisor, who an approval names, managing people, races and crashes.

## Limits

**Balancing**
- The search may miss weights that would pass, so a dead end is no proof that the fan can't be balanced with the kit.
- A confirmation can't be put right. If you confirmed a weight that's really in another hole, you have to move it to where you said it was, or stop the visit and list what's on.
- A weight that's over the safe maximum can't simply be taken off, since that would be an unsafe change too. The visit may end in `no_usable_trial`, even if that weight is the whole fault.
- Weights pile up over visits. A fan carries at most 64, which can leave no room for a trial.
- A fan can't be visited while an overloaded hole is seized, even if you list that hole as blocked.

**Profiles and people**
- Revising the planes, even just a name, frees the blocked holes, so list them again at the next visit.
- Sending a profile again, even unchanged, makes a new revision and drops its saved response. The visit that it came from can't be saved again.
- No password can be reset, no account can be enabled again, and no admin can be disabled.

**The check after an unsafe stop**
- It only judges the weights that are listed, and only as a change within the stopped visit. It doesn't know how much the fan shakes, or what earlier visits ran.
- It goes by the profile of the stopped visit, even if the speed or the mass has been revised since. If the planes have been revised, even just a name, any `found` is trusted.
- It only looks at the machine's last visit. After a pass or a safe stop, any `found` is trusted, as it is on a first visit.
- Before any run, it counts from the weights that the visit started with. So several visits that are each stopped before a run can add up to an unsafe change.
- A visit that an earlier build had already started isn't checked against the stop before it.
