# Reviews

## 2027-01-08, at 131575e
Two bugs, and five gaps for the owner to decide. All were seen in the built server.

**What I tried**
- About 3,000 random visits on one and two planes, with noise, wrong readings, amendments, changes of kit and holes, other weights and saved responses. A separate model checked the holes, limits, kit, safe maximum and report. Each visit had a twin that was typed right, and that listed unchanged weights in the guide's own order. Twins differed 28 times. The 18 that I read were bug 2, or the search choosing another layout.
- About 9,700 visits to simulated rotors with true readings, with a second search for passing weights at each dead end.
- Strangers and other roles on each step, eight callers at once, a repeat across a kill and restart, paging, malformed bodies, data from the build at 3cd7359, README.md's example, and the extremes of mass, speed and kit on 72 holes. Nothing was lost, nothing panicked, and the slowest request at those extremes took 0.04 s.

Unless it says otherwise, each case is on a new, approved fan of 150 kg at 1,480 rpm, with a tolerance of 1 mm/s. It has one plane of radius 300 mm, with eight holes at 0°, 45° and so on, of 500 g each, so its safe maximum is 204 g. The kit has nine each of 10, 20, 50 and 100 g.

### Bugs
**1. After a stop, the next visit says to run weights that the guide had just refused as unsafe.**
- Input: send 8 at 180°, which asks for a trial of 20 g in hole 1. Confirm with `fitted` as five 100 g weights in hole 1, and `say` begins "Do not run the machine as it is". Block hole 1, as if they'd seized, and that gets 409 `unsafe_weights`, which offers "or stop the visit". Stop with those five weights. Start a new visit with just the `kit`. It's the same without the attempt to block.
- Right answer: I'm not told to run the machine with them on. They're a change of 500 g from the last run, about two and a half times the maximum, and have never been run. Rule 9 in NOTES.md is "I'm never told to run a change of weights that's unsafe on its plane … whoever chose it."
- What it did: the stop said only "The visit was stopped without a passing reading", and the report has no warning. The new visit took the five weights over by itself, and said "Run the machine at 1480 rpm". Another engineer would have no sign of the danger.

**2. Listing the same weights in another order costs a needless run before a dead end.** This one is minor.
- Input: start with `found` as 10 g in hole 1 and 10 g in hole 2, and send 8 at 180°. While the trial's instruction waits, block all eight holes, with `fitted` as 10 g in hole 2 and then 10 g in hole 1.
- Right answer: `stuck`, with `no_usable_trial`, which is what it gives when hole 1 is listed first. No trial weight is on, and NOTES.md says that there's no further run if "it's off already at a change of kit or holes".
- What it did: `measure`, for an `undo`, and "Run the machine". The dead end came only after that run. The random visits met this after changes of kit too, and before `no_better_weights`.

### Gaps for the owner to decide
1. **A reading that passes by mistake can't be put right.** I sent 0.8 for 8, and amending got 409 `wrong_step`. The report says for good that a shaking fan passed. This is the open question in NOTES.md.
2. **Renaming a plane frees its blocked holes, without a word.** I stopped a visit with hole 1 blocked, and had the plane's name revised from "wheel" to "Wheel". The next visit started with none blocked, and its trial was "Fit 20 g in Wheel hole 1". NOTES.md allows it, but weights that were left on get a 409 in the same position.
3. **A found weight can't be reported as lost or unusable.** I started with an empty kit and 20 g found in hole 3, and sent 8 at 180°. I then changed the kit, with it and `fitted` both empty, as if the weight had broken on the way out. I was still told to fit 20 g in hole 2. Rule 2 holds only if found weights can always be used again.
4. **A fan with an overloaded hole that has seized can't be visited.** With holes of 50 g, 60 g `found` in hole 1 and that hole `blocked`, starting gets 400 `over_limit`. That's rule 12, but the only way on is a false list or a raised limit.
5. **`no_better_weights` can come when the kit has weights that would pass.** It did in 4 of the 9,700 visits, all on two planes with a small kit. README.md allows for it, but the engineer leaves a failing fan.
   - The worst was 600 kg with a tolerance of 2, two planes like the one above, and four 10 g, two 20 g and four 100 g weights.
   - The readings, as amplitude/phase at each sensor, were 13.148/168 15.497/6; 11.049/163 15.446/5; 8.153/151 15.372/5; 13.789/170 16.177/12; 14.805/174 17.546/21; 2.211/195 3.162/240 twice; 3.783/227 3.14/238; 1.797/163 5.068/263; and 2.211/195 3.162/240.
   - It gave up at 3.16. That rotor reads 0.28 with 100, 20 and 10 g in hole 1 and 10 g in hole 4 of plane 1, and with 100, 100 and 10 g in hole 7 and 100, 20 and 10 g in hole 8 of plane 2.
