# Notes

## Open questions
- If only the kit has left a visit stuck with `unsafe_weights`, should every change of holes get 409? For now it only does if a hole that it blocks would call for that baseline too. Otherwise the holes are accepted, and the visit stays stuck.

## What must always hold
1. I'm never told to use a hole that isn't there, or to load a hole past its limit.
2. I'm never told to fit a weight that I don't have, or that I've said I no longer have, or to take off one that isn't on.
3. A trial that barely changed the reading is never used to calculate a correction.
4. The final report lists exactly the weights that are still fitted, and never changes.
5. A visit passes only on a reading within tolerance, taken with the reported weights on.
6. No visit uses a profile or a saved response that a supervisor hasn't approved.
7. Two people are never guided on one machine at once, and no step of mine is counted twice.
8. The words that I follow say just what the instruction does, and leave no doubt about which end is meant.
9. I'm never told to run a change of weights that's unsafe on its plane, by its net weight or by any one weight that it adds, whoever chose it.
10. Weights that an earlier visit left on are never forgotten, unless I list what I found.
11. I can always stop a visit with the weights that are really in its holes, and the report lists exactly those.
12. No visit starts with an overloaded hole.
13. I'm never told to put a weight in a blocked hole, or to take one out of it, not even by an undo.
14. Every run is recorded, and calculated from, with the weights that I said were on.
15. A reading that I've replaced plays no part in any later calculation.
16. Amending never changes a run's weights or purpose, nor anything in an earlier run.
17. Neither a stop nor an amendment leads to my being told to run weights that these rules call unsafe.

## Other rules
**The safe maximum**
- A plane's safe maximum is the weight that pulls as hard at speed as that plane's share of the rotor weighs.
- A trial, a correction or a new baseline changes each plane's net weight by no more than that. It's counted from the weights of the run that it's calculated from, without trial weights. Going back to earlier weights has no limit.
- None of them adds a single weight that's heavier than the maximum, or moves one to another hole. One that's on in that run may stay, be taken off, or be put back where it was. A weight is judged by the plane that it goes on.
- If an earlier build left an unsafe instruction waiting, confirming it leads to an undo, with no run in between. If it had been confirmed already, `say` tells me not to run the machine, but to undo it and stop the visit.

**Trials**
- A trial barely changed the reading unless it's clear. It's clear if some sensor's vibration moved by a quarter of the worst amplitude before it. Its movement is the larger of the change in amplitude, and the smaller amplitude times the change in phase as a share of 60° (up to all of it).
- The first trial aims at a tenth of the safe maximum, and one that's too small is followed by one that aims at twice as much, and is at least a fifth heavier. They go on up to that maximum. If I fit a lighter one than an earlier one that was too small, the next is sized from the heavier.
- Each trial starts from the weights before the trials, and may move or take off weights that are already there.
- Where the guide finds no other trial on a plane, it has me take one weight out of a free hole. That's the heaviest whose removal is safe, from the lowest-numbered hole on a tie. It still has to be at least a fifth heavier than a trial there that was too small, whose weight the guide knows to within 0.01 g.
- A passing reading ends the visit, even on a trial. The trial weight then stays on, and is in the report.

**Corrections**
- A correction aims at half the tolerance with few changes, and is only proposed if it should pass or lower the worst reading by a tenth. If more is needed than is safe, it goes part of the way, and further corrections follow.
- If one end gives no usable trial, the other is corrected alone. Two ends with nearly the same effect aren't solved as a pair.
- A correction that gains less than half of what was predicted makes the visit drop its trials, saved or not, and measure new ones. If it made the reading worse, it's undone first. The machine keeps its saved response until a supervisor changes it.

**Blocked holes**
- What's in a blocked hole stays, counts in every calculation and against the kit, and is in the report.
- A change of holes gives the whole list. Like a change of kit, it replaces a waiting instruction, leaves a waiting run as it is, and tries again from a dead end. It drops no trial by itself, but if it leaves no correction, trials that haven't been borne out are repeated once, as before any dead end.
- If a blocked hole holds something other than it did in the run that the guide calculates from, a `baseline` with the weights as they are takes the place of the next instruction or dead end, and the guide then calculates from that. Kept trials, trials that were too small and failed corrections all still count. Once it's asked for, freeing the hole doesn't call it off.
- A new baseline adopts all the weights that are on, including a trial's in free holes.
- If that run would be an unsafe change, the change of holes gets 409 `unsafe_weights`, even at the dead end of that name.
- A confirmation, a change of kit or an amendment whose `fitted` alters a blocked hole gets 409 `hole_blocked`, unless it gets a 400 first. A stop may alter one. So may a change of holes, even if the hole was blocked already.
- Without `blocked`, a visit starts with the blocked holes in the machine's last report, or none if the planes have been revised since.
- At a dead end, `say` names each blocked hole.

**Confirming other weights**
- A confirmation's `fitted` is a plain confirmation if it's what the instruction leads to, in any order. Otherwise it's checked as a change of kit's is, and becomes the visit's weights.
- They're run under the same purpose if they're safe and serve it, counted from the run that the guide calculates from. A trial changes its own plane alone, and its net weight by at least half as much as the one that was asked for. A correction changes only planes that have a kept trial, and promises a pass or a gain of a tenth. An undo has to be exact.
- Otherwise I get an instruction from them to the weights that were asked for, or an undo if an earlier build asked for unsafe ones. `say` begins by telling me not to run the machine as it is, for as long as an instruction waits with those weights on.

**Amending a reading**
- The last run's reading can be replaced any number of times, while the visit is open. The run's `first_sent` stays the one that I sent at first, even if I amend it back to that.
- The run is judged again by what the guide knew before it. The instruction, run or dead end that was waiting is worked out again, from the weights, kit and blocked holes as they are now. That goes for a run with weights of my own, and for a new baseline.
- A passing reading only ends the visit if that run's weights are on (rule 5). Otherwise the run's verdict is `passed`, and I get an `undo` to its weights, which are measured again.
- The new reading may change which run the guide calculates from. If the kit no longer has that run's weights, or a blocked hole holds something else, a new baseline is asked for (rules 2 and 13). If that would be an unsafe change, the amendment still counts, and the dead end is `unsafe_weights` (rule 9).
- A reading that passed has ended the visit, so amending it gets 409 `wrong_step`. I start a new visit.
- A reading that an earlier build took gets 409 `reading_too_old`, unless it's the visit's first.

**Dead ends**
- Before giving up, the guide has any trial weight taken off and the machine measured again, unless it's off already at a change of kit or holes or an amendment, or a new baseline has adopted it. If it finds no correction from trials that no correction has borne out, it repeats them once.
- After a visit's third correction with the verdict `unexpected`, in a row or not, it asks for no more trials or corrections. If that one made the reading worse, it's undone and measured first, or measured as it is if a blocked hole prevents that. Unless that reading passes, the dead end is `corrections_failed`, which comes before every other but `unsafe_weights`. A change of kit or holes doesn't lift it. Amending that correction's reading can, until the next one is sent.
- If a new baseline is needed but would be unsafe, the dead end is `unsafe_weights`, which comes before every other. Its `say` begins "Do not run the machine". A change of kit or holes, or an amendment, tries again.
- A stuck visit stays open, until its kit, holes or last reading are changed or it's stopped. After 100 runs, and one more for an undo or a new baseline, it's stuck for good.

**Stopping**
- A stop's `say` begins "The visit was stopped before it passed."
- Its weights are unsafe if they'd be unsafe as a new baseline, unless one of that visit's runs had exactly them. Before any run, they're counted from the weights that it started with. The stop still succeeds, `say` tells me not to run the machine, and the report has `unsafe` true. That goes for stops under earlier builds too.
- After an unsafe stop, starting without `found` gets 409 `weights_unknown`. A `found` that would also have been unsafe at that stop gets 409 `unsafe_weights`, unless it gets a 400 first. Both say not to run the machine. If the planes have been revised since, `found` is still required, and is trusted.

**Weights**
- The available weights are the kit that the engineer lists for the visit, with a count of each size, and those that were already on the rotor and aren't lost.
- A change of kit may give `lost`, the whole list of found weights that I can't use any more. It starts empty, and stays as it was if it's left out. Listing more of a size than were found gets 400 `not_available`. It isn't held to a kit's 24 lines, since 64 sizes may be found.
- On a machine with two planes, `say` gives each weight's plane by number as well as by name, since the names may be the same.
- Without `found`, a visit starts with the weights in the machine's last report. `found` is required if they were unsafe or a hole was overloaded, or if there were weights and the planes have been revised since.
- A stop takes any weights in holes that exist, and lists 64 at most. If a hole is over its limit, `say` names it, and says not to run the machine until that's put right.
- The weights in `found`, or in any `fitted` but a stop's, have to be in holes that exist, within their limits. The latter also have to be available.
- Stopping, amending, or changing the kit or holes, while an instruction is waiting requires `fitted`, since it may have been partly carried out. At other times only a stop takes `fitted`.
- Changing the kit replaces a waiting instruction with one that starts from the listed weights. The new kit and the remaining found weights need only cover the weights that are on.
- If they don't cover the run that the guide calculates from, a new baseline replaces the next instruction or dead end. A waiting run still goes ahead, so finding the weight again doesn't call that baseline off.
- A report has no final reading if the weights were changed after the last run.
- The order in which I list the same weights never decides whether a run is needed.

**Profiles and people**
- A profile is one machine and not a model, so the weights that a visit leaves on it count against the holes' limits at the next.
- A supervisor approves both the profile, before any visit can use its holes and limits, and each response that's saved to it.
- An open visit keeps the response that it started with, even if that's withdrawn.
- A plane's name may be any text that a supervisor approves, and goes into `say` as it is.
- One company uses the service. Everyone who's signed in sees every machine and visit.
- Revising a profile drops its saved response, and is refused while a visit is open. A supervisor may approve their own draft, or save their own visit's response.
- A response may cover one end of two, and later visits then trial the other.
- Nobody can give a role above their own. Machines, visits and accounts are never deleted.

**Sizes**
- A machine has 1 or 2 planes of up to 72 holes, and carries up to 64 weights. A kit has up to 24 lines. There are up to 100,000 machines, with 10,000 visits each. Staff are trusted with those quotas, so there's no limit for each person.
- Grams and degrees have up to two decimal places, and amplitudes three. Angles are from 0 to under 360.
