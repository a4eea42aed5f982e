# Reviews

## 2027-01-08, at 6d84c0b
One bug was found, in the choice of swaps.

### What was tried
- 20,000 random shifts through `plan` and `trace`, with `until`, `after`, `knows`, gaps, ties and wide
  margins. None panicked or hung, no locked car moved, and each plan, copied into the files, gave the
  forecast that it promised.
- Posts against every possible set of posts, on 600 small shifts. The worst plan was 6 s off the best.
  Two people who had to trade places because of an `until` were posted well.
- The first swap against every permitted one. It's the best on the example, with or without Lupita.
- About 60 odd files and arguments: byte-order marks, separators and quotes in notes, repeated columns,
  a file given twice over or cut short, and the edges of `until`. Each was read rightly or refused,
  though a sequence that's cut just after a row's last comma can't be told from a shorter one.
- 600 cars on 40 stations, on four cores. A plan took 82 s with three relief workers, and 229 s with
  six who know every station. A forecast of 1,000 runs took 12 s.

### Bug: eight stops that no swap can cure hide three sunroofs in a row
line.txt:
```
line: cycle 60 s, spacing 6 m, variation 10%
options: sunroof, tow
station Roof: length 9 m, walk 1 m/s
task Headliner: time 45 s
task Sunroof: time 30 s, with sunroof
station Hitch: length 6 m, walk 1 m/s
task Hitch: time 90 s, with tow
```
cars.csv has 120 cars, none locked. K10, K20 and so on up to K80 have a tow hitch, which stops the line
wherever it comes. K101, K102 and K103 have sunroofs.
```
awk 'BEGIN { print "car,options,locked"; for (i = 1; i <= 120; i++)
  print "K" i "," (i % 10 == 0 && i <= 80 ? "tow" : i >= 101 && i <= 103 ? "sunroof" : "") "," }' > cars.csv
keepup plan line.txt cars.csv
```
**Right answer:** a swap that breaks up the sunroofs, such as K102 with K107. Made by hand, that takes
`forecast` from 10.0 stops and 4 min 25 s to 8.1 stops and 4 min 00 s. It's the case that SPEC.md opens
with, and the plan does suggest it, saving 25.6 s, if K80 has no hitch.

**What it did:** it printed "No permitted swap was found that saves 1.0 s or more", and then listed
K103 as a certain stop of 20.6 s for "sunroof, 3 in a row". Seeds 1 to 5 all do this, as do `--reach 10`
and `--swaps 20 --runs 1000`.

README.md does say that a better plan may exist. But this plan has no swap at all, on a shift with only
104 permitted swaps between unlike cars, because of an unrelated car twenty slots away. A supervisor
would conclude that the sunroofs can't be helped.

### For the owner to decide
These follow README.md and NOTES.md, but could mislead a supervisor.

1. **A relief worker who has to go can be forecast as worse than one who's absent.** This is the open
   question in NOTES.md. With the line below and the cars `K1,sunroof,` and `K2,,`, the line loses
   39.2 s. It loses 8.5 s with `until 0 min`, and nothing with no `until`. The worker leaves C to L,
   whose time is up just then, and begins 58 s of work on the next car. Should she stay by the car?
   ```
   line: cycle 60 s, spacing 6 m, variation 0%
   options: sunroof
   station Roof: length 12 m, walk 1 m/s
   task A: time 30 s, with sunroof
   task D: time 58 s, without sunroof
   task B: time 60 s, with sunroof
   task C: time 35 s, with sunroof, after B
   relief L: walk 1.4 m/s, at Roof, until 0.5 min
   ```
2. **The lines on where to train someone can name a station where training saves nothing.** Add
   `relief L: walk 1.4 m/s, at Roof, knows Roof` to the bug's line. The plan says "No relief worker
   knows Hitch, which loses 4 min 00 s a shift". But Hitch has one task, so it never calls, and it loses
   as much once she knows it and covers it. Should such a station be left out, or marked?
3. **They can also leave out a station that's just as much in the way.** Take 100 cars, a cycle of 60 s,
   a spacing of 6 m and no variation, and two stations of 6 m with everyone walking at 1 m/s. A has
   tasks of 40 and 35 s, B of 40 and 34 s, and the relief worker knows neither. The plan names only A,
   as losing 34 min 00 s, since a shared stop is put down to the last to finish. Training her for A and
   posting her there saves 1 min 40 s, and B then loses the other 32 min 20 s. Should B be named too?
