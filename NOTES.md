# Notes

## Open questions
SPEC.md is a short brief. These are the readings that were chosen, for the owner to confirm.
- **What does a supervisor approve?** Both the profile, before any visit can use its holes and limits, and each response that's saved to it.
- **What is "barely"?** Less than a quarter of the worst vibration before the trial.
- **Which weights are "available"?** The kit that the engineer lists for the visit, with a count of each size, and the weights that were already on the rotor.
- **Is a profile one machine or a model?** One machine, so the weights that a visit leaves on it count against the holes' limits at the next.
- **Who uses it?** One company. Everyone who's signed in sees every machine and visit.

## What must always hold
1. I'm never told to use a hole that isn't there, or to load a hole past its limit.
2. I'm never told to fit a weight that I don't have, or to take off one that isn't on.
3. A trial that barely changed the reading is never used to calculate a correction.
4. The final report lists exactly the weights that are still fitted, and never changes.
5. A visit passes only on a reading within tolerance, taken with the reported weights on.
6. No visit uses a profile or a saved response that a supervisor hasn't approved.
7. Two people are never guided on one machine at once, and no step of mine is counted twice.
