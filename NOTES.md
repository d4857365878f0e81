# Notes

## What must always hold
1. I'm never told to use a hole that isn't there, or to load a hole past its limit, and no visit starts with an overloaded hole.
2. I'm never told to fit a weight that I don't have, or that I've said I no longer have, or to take off one that isn't on.
3. A trial that barely changed the reading is never used to calculate a correction.
4. I can always stop a visit with the weights that are really in its holes. However it ends, the final report lists exactly the weights that are still fitted, and never changes.
5. A visit passes only on a reading within tolerance, taken with the reported weights on.
6. No visit uses a profile or a saved response that a supervisor hasn't approved.
7. Two people are never guided on one machine at once, and no step of mine is counted twice.
8. The words that I follow say just what the instruction does, and leave no doubt about which end is meant.
9. I'm never told to run a change of weights that's unsafe on its plane, by its net weight or by any one weight that it adds, whoever chose it, and even after a stop or an amendment.
10. Weights that an earlier visit left on are never forgotten, unless I list what I found.
11. I'm never told to put a weight in a blocked hole, or to take one out of it, not even by an undo.
12. Every run is recorded, and calculated from, with the weights that I said were on.
13. A reading that I've replaced plays no part in any later calculation. Amending never changes a run's weights or purpose, nor anything in an earlier run.

## Other rules
README.md explains the base, the safe maximum and the kinds of run.

**The safe maximum**
- A weight that's heavier than the maximum is never added, or moved to another hole. One that's on in the base may stay, or be taken off or put back where it was if the net change is safe. A weight is judged by the plane that it goes on.

**Trials**
- A trial barely changed the reading unless some sensor's vibration moved by a quarter of the worst amplitude before it. Its movement is the larger of the change in amplitude, and the smaller amplitude times the change in phase as a share of 60° (up to all of it).
- The first trial aims at a tenth of the safe maximum. One that's too small is followed by one that aims at twice as much, up to that maximum, and is at least a fifth heavier than the heaviest that was too small on that plane.
- Each trial starts from the base's weights, and may move or take off weights that are already there.
- Where the guide finds no other trial on a plane, it has me take one weight out of a free hole. That's the heaviest whose removal is safe, from the lowest-numbered hole on a tie. It too has to be a fifth heavier than a trial that was too small, whose weight the guide knows to within 0.01 g.
- A passing reading ends the visit, even on a trial, whose weight then stays on.

**Corrections**
- A correction aims at half the tolerance with few changes, and is only proposed if it should pass or lower the worst reading by a tenth.
- If one end gives no usable trial, the other is corrected alone. Two ends with nearly the same effect aren't solved as a pair.
- A correction that gains less than half of what was predicted has failed, and the visit drops its trials, saved or not, and measures new ones. If it made the reading worse, it's undone first. The machine keeps its saved response until a supervisor changes it.

**A new baseline**
- One is needed when the rotor can't go back to the base: a blocked hole holds something other than it did there, or the base's weights aren't all available. A change of holes or kit can bring that about, and so can an amendment, which may change which run is the base.
- It takes the place of the next instruction or dead end. Once it's asked for, freeing the hole or finding the weight doesn't call it off.
- It adopts all the weights that are on, including a trial's in free holes, and becomes the base. Kept trials, trials that were too small and failed corrections all still count.
- If it would be an unsafe change, the dead end is `unsafe_weights`, which comes before every other. Its `say` begins "Do not run the machine".
- But a change of holes gets 409 `unsafe_weights` if a hole that it blocks would call for that unsafe baseline, even at the dead end of that name. If only the kit calls for it, the holes are accepted, and the visit stays stuck.

**Listing weights**
- The available weights are the visit's kit, and those that were found on the rotor and aren't lost.
- The weights in `found`, or in any `fitted` but a stop's, have to be in holes that exist, within their limits. The latter also have to be available.
- While an instruction is waiting, leaving out a `fitted` that's needed gets 409 `weights_unknown`. At other times, any request but a stop that has one gets 409 `wrong_step`.
- The order in which I list the same weights never decides whether a run is needed.

**Changing the kit or the holes**
- Either change replaces a waiting instruction with one that starts from the listed weights, leaves a waiting run as it is, and tries again from a dead end.
- Neither drops a trial by itself, though it may leave no correction, and so lead to a dead end.
- `lost` stays as it was if a change of kit leaves it out. Listing more of a size than were found gets 400 `not_available`. It isn't held to a kit's 24 lines, since 64 sizes may be found.
- What's in a blocked hole counts in every calculation and against the kit, and is in the report.
- A confirmation, a change of kit or an amendment whose `fitted` alters a blocked hole gets 409 `hole_blocked`, unless it gets a 400 first. A stop may alter one. So may a change of holes, even if the hole was blocked already.

**Confirming other weights**
- A confirmation's `fitted` is a plain confirmation if it's what the instruction leads to, in any order. Otherwise it becomes the visit's weights.
- They're run under the same purpose if they're safe and serve it, counted from the base. A trial changes its own plane alone, and its net weight by at least half as much as the one that was asked for. A correction changes only planes that have a kept trial, and promises a pass or a gain of a tenth. An undo has to be exact.
- Otherwise I get an instruction from them to the weights that were asked for. `say` begins by telling me not to run the machine as it is, for as long as an instruction waits with those weights on.

**Amending a reading**
- The last run's reading can be replaced any number of times, whatever the run was for, until the visit ends. A reading that passed has ended it. The run's `first_sent` stays the one that I sent at first, even if I amend it back to that.
- The run is judged again by what the guide knew before it. The instruction, run or dead end that was waiting is worked out again, from the weights, kit and blocked holes as they are now. The amendment counts even if it leads to the dead end `unsafe_weights`.
- A passing reading only ends the visit if that run's weights are on (rule 5). Otherwise the run's verdict is `passed`, and I get an `undo` to its weights, which are measured again.

**Dead ends**
- Before giving up, the guide has any trial weight taken off and the machine measured again, unless it's off already at a change of kit or holes or an amendment, or a new baseline has adopted it. If it finds no correction from trials that no correction has borne out, it repeats them once.
- After a visit's third failed correction, in a row or not, it asks for no more trials or corrections. If that one made the reading worse, it's undone and measured first, or measured as it is if a blocked hole prevents that. Unless that reading passes, the dead end is `corrections_failed`, which comes before every other but `unsafe_weights`. A change of kit or holes doesn't lift it. Amending that correction's reading can, until the next one is sent.
- A stuck visit stays open. After 100 runs, and one more for an undo or a new baseline, it's stuck for good.
- At a dead end, `say` names each blocked hole.

**Stopping**
- A stop's `say` begins "The visit was stopped before it passed." If its weights are unsafe, or a hole is over its limit, `say` tells me not to run the machine, and names each such hole.
- A report has no final reading if the weights were changed after the last run.

**The next visit**
- Starting without `found` gets 409 `weights_unknown` if the weights in the machine's last report were unsafe, or else if there were some and the planes have been revised since, or else if a hole was overloaded.
- A `found` that would also have been unsafe at an unsafe stop gets 409 `unsafe_weights`, unless it gets a 400 first. After such a stop, both 409s say not to run the machine.

**Visits that an earlier build saved**
- If it left an unsafe instruction waiting, confirming that leads to an undo, with no run in between, and so does confirming other weights that can't be run. If it had been confirmed already, `say` tells me not to run the machine, but to undo it and stop the visit.
- Amending a reading that was taken before readings could be amended gets 409 `reading_too_old`, unless it's the visit's first.
- Its stops are judged for unsafe weights as today's are.

**Profiles and people**
- A profile is one machine and not a model, so the weights that a visit leaves on it count against the holes' limits at the next.
- A plane's name may be any text that a supervisor approves, and goes into `say` as it is. On a machine with two planes, `say` gives the plane's number too, since the names may be the same.
- A supervisor may approve their own draft, or save their own visit's response.
- A response may cover one end of two, and later visits then trial the other. An open visit keeps the response that it started with, even if that's withdrawn.
- One company uses the service, so everyone who's signed in sees every machine and visit.
- Nobody can give a role above their own, and accounts are never deleted.

**Sizes**
- A machine has 1 or 2 planes of up to 72 holes, and carries up to 64 weights. A kit has up to 24 lines. There are up to 100,000 machines, with 10,000 visits each. Staff are trusted with those quotas, so there's no limit for each person.
- Grams and degrees have up to two decimal places, and amplitudes three. Angles are from 0 to under 360.
