# Reviews

## 2027-01-08, at 07a0019
Two more bugs, neither of them dangerous, and six more gaps for the owner. All were seen in the built server. The code hasn't changed since the review below, so its findings still stand, and the numbers here carry on from it.

**What I tried**
- 6,000 visits to simulated rotors with 3 to 16 holes, uneven limits, found weights and blocked holes, looking for a way on at each dead end. In 5,000 more, every trial was too small, to see which safe ones the guide never tries.
- 24 fans with 80 visits each, half of them with saved responses.
- 600 visits from each of the builds at 3cd7359, 24768d9 and e87aa1a, left at any step and carried on by this one. Each read back as it was.
- Accounts and passwords, misspelled and repeated fields, odd numbers, and idempotency keys that were reused, or replayed all through a visit of 100 runs. Each was handled rightly.
- A second server on the same data, and each data file cut short, altered or removed. The server either refused to start or still had every machine.

The cases use the fan and kit of the review below, unless they say otherwise.

### Bugs
**3. The guide says that there's no usable trial, without trying one, when taking a weight off would do.**
- Input: the fan runs at 2,960 rpm, so its safe maximum is 51 g, and has three holes, at 0°, 120° and 240°. Start with a kit of nine 100 g weights, and `found` as 50 g in hole 1. That weight is all that's wrong with the rotor. Send 8 at 0°.
- It also happens on the usual fan and kit, with holes of 100 g, 100 g `found` in hole 1, and the other seven blocked. It happens too if holes 1 to 3 each hold 100 g, and the other five are blocked.
- Right answer: a trial that takes off the weight in hole 1. It's safe, and NOTES.md says that a trial "may move or take off weights that are already there". On this rotor it passes. Given a saved response, the guide itself asks for just that change, as a correction.
- What it did: `stuck`, with `no_usable_trial`, straight after the first reading, at each of 12 phases. It said "No safe trial from this kit changes the reading enough. Check the sensors and the kit."

**4. If one weight of a trial seizes, the guide gives up with the others still on.** This one is minor, and the report does list them.
- Input: holes of 10 g, and a kit of two 10 g weights. Send 8 at 180°, and confirm the trial, which is 10 g in each of holes 2 and 8. Block hole 2. Then confirm each instruction, and send 8 at 180° for each run.
- Right answer: the weight in hole 8 is off at the dead end. NOTES.md says "Before giving up, the guide has any trial weight taken off", unless it's off already or "its hole is blocked", and hole 8 is free.
- What it did: after a new baseline and one more trial, its undo said "Fit 10 g in wheel hole 8". It then gave `no_usable_trial`, with both weights on. If that's wanted, NOTES.md should say that a new baseline adopts all of a trial's weights.

### Gaps for the owner to decide
6. **A wrong confirmation can't be put right.** I confirmed the first trial, as if I then saw that the 20 g was in hole 2. `confirm`, `kit`, `holes` and `amend` each answer that `fitted` with 409 `wrong_step`. Only a stop takes it. If I run on and the reading passes, the report says hole 1 for good.
7. **A lost kit weight can't always be reported, and may then be asked for.** With one each of 10, 20 and 50 g, I sent 8, 4 and 2 at 180°, and was told to take the 10 g out. As if I'd dropped it, I sent a kit without it, and got 400 `not_available`, "A weight is neither in the kit nor one that was found". I confirmed and sent 3 at 0°, and the undo said to fit that 10 g. NOTES.md allows the refusal, but it's at odds with rule 2, as gap 3 is.
8. **Weights pile up from visit to visit.** With each end never more than 80 g out, 7 of the 12 two-plane fans reached the limit of 64 weights within 80 visits. One ended with 2.66 kg that nearly cancels. All those visits passed, but the limit has two costs:
   - With 64 weights found on plane 1 and none on plane 2, which was 50 g out, the visit ended in `no_usable_trial` and never tried plane 2.
   - A stop that lists a 65th weight gets 400, despite rule 11.
9. **A weight that's over the safe maximum can't simply be taken off, even if it's the whole fault.** With 250 g found in hole 1 of a rotor that's otherwise true, and a kit of two 20 g, the visit ended in `no_usable_trial`. That follows from rule 9, but `say` blames the sensors and the kit, and doesn't mention the weight.
10. **Sending an approved profile again, unchanged, loses its saved response for good.** `PUT /machines/:id` made it a new draft. Once that was approved, saving the same visit again got 409 `wrong_revision`, so the next visit needs trials.
11. **Accounts have no way back.** No route resets a forgotten password or enables a disabled person, and adding their name again gets 409 `taken`. Nobody can disable an admin, even one who has left: another admin gets 403 `outranked`.

Gap 5 isn't confined to small kits. On two planes with the usual kit, found weights and some unusable holes, one visit gave `no_better_weights` at 1.04, when one more 10 g would have read 0.83.

## 2027-01-08, at 131575e
Two bugs, and five gaps for the owner to decide. All were seen in the built server.

**What I tried**
- About 3,000 random visits on one and two planes, with noise, wrong readings, amendments, changes of kit and holes, other weights and saved responses. A separate model checked the holes, limits, kit, safe maximum and report. Each visit had a twin that was typed right, and that listed unchanged weights in the guide's own order. Twins differed 28 times. The 18 that I read were bug 2, or the search choosing another layout.
- About 9,700 visits to simulated rotors with true readings, with a second search for passing weights at each dead end.
- Strangers and other roles on each step, eight callers at once, a repeat across a kill and restart, paging, malformed bodies, data from the build at 3cd7359, README.md's example, and the extremes of mass, speed and kit on 72 holes. Nothing was lost, nothing panicked, and the slowest request at those extremes took 0.04 s.

Unless it says otherwise, each case is on a new, approved fan of 150 kg at 1,480 rpm, with a tolerance of 1 mm/s. It has one plane of radius 300 mm, with eight holes at 0°, 45° and so on, of 500 g each, so its safe maximum is 204 g. The kit has nine each of 10, 20, 50 and 100 g.

### Bugs
**1. After a stop, the next visit says to run weights that the guide had just refused as unsafe.**
- Input: send 8 at 180°, which asks for a trial of 20 g in hole 1. Confirm with `fitted` as five 100 g weights in hole 1, and `say` begins "Do not run the machine as it is". Block hole 1, as if they'd seized, and that gets 409 `unsafe_weights`, which offers "or stop the visit". Stop with those five weights. Start a new visit with just the `kit`. It's the same without the attempt to block.
- Right answer: I'm not told to run the machine with them on. They're a change of 500 g from the last run, about two and a half times the maximum, and have never been run. Rule 9 in NOTES.md is "I'm never told to run a change of weights that's unsafe on its plane … whoever chose it."
- What it did: the stop said only "The visit was stopped without a passing reading", and the report has no warning. The new visit took the five weights over by itself, and said "Run the machine at 1480 rpm". Another engineer would have no sign of the danger.

**2. Listing the same weights in another order costs a needless run before a dead end.** This one is minor.
- Input: start with `found` as 10 g in hole 1 and 10 g in hole 2, and send 8 at 180°. While the trial's instruction waits, block all eight holes, with `fitted` as 10 g in hole 2 and then 10 g in hole 1.
- Right answer: `stuck`, with `no_usable_trial`, which is what it gives when hole 1 is listed first. No trial weight is on, and NOTES.md says that there's no further run if "it's off already at a change of kit or holes".
- What it did: `measure`, for an `undo`, and "Run the machine". The dead end came only after that run. The random visits met this after changes of kit too, and before `no_better_weights`.

### Gaps for the owner to decide
1. **A reading that passes by mistake can't be put right.** I sent 0.8 for 8, and amending got 409 `wrong_step`. The report says for good that a shaking fan passed. This is the open question in NOTES.md.
2. **Renaming a plane frees its blocked holes, without a word.** I stopped a visit with hole 1 blocked, and had the plane's name revised from "wheel" to "Wheel". The next visit started with none blocked, and its trial was "Fit 20 g in Wheel hole 1". NOTES.md allows it, but weights that were left on get a 409 in the same position.
3. **A found weight can't be reported as lost or unusable.** I started with an empty kit and 20 g found in hole 3, and sent 8 at 180°. I then changed the kit, with it and `fitted` both empty, as if the weight had broken on the way out. I was still told to fit 20 g in hole 2. Rule 2 holds only if found weights can always be used again.
4. **A fan with an overloaded hole that has seized can't be visited.** With holes of 50 g, 60 g `found` in hole 1 and that hole `blocked`, starting gets 400 `over_limit`. That's rule 12, but the only way on is a false list or a raised limit.
5. **`no_better_weights` can come when the kit has weights that would pass.** It did in 4 of the 9,700 visits, all on two planes with a small kit. README.md allows for it, but the engineer leaves a failing fan.
   - The worst was 600 kg with a tolerance of 2, two planes like the one above, and four 10 g, two 20 g and four 100 g weights.
   - The readings, as amplitude/phase at each sensor, were 13.148/168 15.497/6; 11.049/163 15.446/5; 8.153/151 15.372/5; 13.789/170 16.177/12; 14.805/174 17.546/21; 2.211/195 3.162/240 twice; 3.783/227 3.14/238; 1.797/163 5.068/263; and 2.211/195 3.162/240.
   - It gave up at 3.16. That rotor reads 0.28 with 100, 20 and 10 g in hole 1 and 10 g in hole 4 of plane 1, and with 100, 100 and 10 g in hole 7 and 100, 20 and 10 g in hole 8 of plane 2.
