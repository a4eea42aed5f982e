# Reviews

## 2027-01-08, at 6d84c0b
One bug was found, in the choice of swaps.

### What was tried
- 20,000 random shifts through `plan` and `trace`, with `until`, `after`, `knows`, gaps, ties and wide
  margins. None panicked or hung, no locked car moved, and each plan, copied into the files, gave the
  forecast that it promised.
- Posts against every possible set of posts, on 600 small shifts. The worst plan was 6 s off the best.
  Two people who had to trade places because of an `until` were posted well.
- The first swap against every permitted one. It's the best on the example, with or without Lupita.
- About 60 odd files and arguments: byte-order marks, separators and quotes in notes, repeated columns,
  a file given twice over or cut short, and the edges of `until`. Each was read rightly or refused,
  though a sequence that's cut just after a row's last comma can't be told from a shorter one.
- 600 cars on 40 stations, on four cores. A plan took 82 s with three relief workers, and 229 s with
  six who know every station. A forecast of 1,000 runs took 12 s.

### Bug: eight stops that no swap can cure hide three sunroofs in a row
line.txt:
```
line: cycle 60 s, spacing 6 m, variation 10%
options: sunroof, tow
station Roof: length 9 m, walk 1 m/s
task Headliner: time 45 s
task Sunroof: time 30 s, with sunroof
station Hitch: length 6 m, walk 1 m/s
task Hitch: time 90 s, with tow
```
cars.csv has 120 cars, none locked. K10, K20 and so on up to K80 have a tow hitch, which stops the line
wherever it comes. K101, K102 and K103 have sunroofs.
```
awk 'BEGIN { print "car,options,locked"; for (i = 1; i <= 120; i++)
  print "K" i "," (i % 10 == 0 && i <= 80 ? "tow" : i >= 101 && i <= 103 ? "sunroof" : "") "," }' > cars.csv
keepup plan line.txt cars.csv
```
**Right answer:** a swap that breaks up the sunroofs, such as K102 with K107. Made by hand, that takes
`forecast` from 10.0 stops and 4 min 25 s to 8.1 stops and 4 min 00 s. It's the case that SPEC.md opens
with, and the plan does suggest it, saving 25.6 s, if K80 has no hitch.

**What it did:** it printed "No permitted swap was found that saves 1.0 s or more", and then listed
K103 as a certain stop of 20.6 s for "sunroof, 3 in a row". Seeds 1 to 5 all do this, as do `--reach 10`
and `--swaps 20 --runs 1000`.

README.md does say that a better plan may exist. But this plan has no swap at all, on a shift with only
104 permitted swaps between unlike cars, because of an unrelated car twenty slots away. A supervisor
would conclude that the sunroofs can't be helped.

### For the owner to decide
These follow README.md and NOTES.md, but could mislead a supervisor.

1. **A relief worker who has to go can be forecast as worse than one who's absent.** This is the open
   question in NOTES.md. With the line below and the cars `K1,sunroof,` and `K2,,`, the line loses
   39.2 s. It loses 8.5 s with `until 0 min`, and nothing with no `until`. The worker leaves C to L,
   whose time is up just then, and begins 58 s of work on the next car. Should she stay by the car?
   ```
   line: cycle 60 s, spacing 6 m, variation 0%
   options: sunroof
   station Roof: length 12 m, walk 1 m/s
   task A: time 30 s, with sunroof
   task D: time 58 s, without sunroof
   task B: time 60 s, with sunroof
   task C: time 35 s, with sunroof, after B
   relief L: walk 1.4 m/s, at Roof, until 0.5 min
   ```
2. **The lines on where to train someone can name a station where training saves nothing.** Add
   `relief L: walk 1.4 m/s, at Roof, knows Roof` to the bug's line. The plan says "No relief worker
   knows Hitch, which loses 4 min 00 s a shift". But Hitch has one task, so it never calls, and it loses
   as much once she knows it and covers it. Should such a station be left out, or marked?
3. **They can also leave out a station that's just as much in the way.** Take 100 cars, a cycle of 60 s,
   a spacing of 6 m and no variation, and two stations of 6 m with everyone walking at 1 m/s. A has
   tasks of 40 and 35 s, B of 40 and 34 s, and the relief worker knows neither. The plan names only A,
   as losing 34 min 00 s, since a shared stop is put down to the last to finish. Training her for A and
   posting her there saves 1 min 40 s, and B then loses the other 32 min 20 s. Should B be named too?

## 2027-01-08, second review, at 176e4fd
Two more bugs were found, in the choice of posts and in "Pattern". The code hasn't changed since the
review above, so its bug and its questions still stand.

### What was tried
- 1,500 random shifts through all three commands. With no `until`, the output was that of the program
  at 5e1b1e6, before there was such a word. `until 1440 min` changed nothing, and nor did adding
  someone with `until 0 min`. Each station's calls, help and stops in a trace matched a one-run forecast.
- One relief worker's post against every possible post, on 300 lines of 6 to 10 stations. The worst
  plan was 10 s off the best. On 120 lines with two or three who have `knows` and `until`, five
  different starts gave plans within 3 s of each other.
- About 700 lines with two overloaded stations and others that call but keep up. This found the first bug.
- The first swap against every permitted one, on 600 short shifts with 10 to 40% variation. The worst
  was 3 s off the best. On the example, `--reach 240` took 22 s and `--swaps 100` took 4 s.
- Options that are alternatives, so that every car has one of them. This found the second bug.
- Names that look like the files' own words, files read through a pipe or a link, files given in the
  wrong order, and the ends of `--seed`. Each was read rightly or refused.

### Bug: a plan loses 12 minutes a shift by covering a station that never stops the line
line.txt:
```
line: cycle 60 s, spacing 6 m, variation 10%, margin 1 m
station Glass: length 6 m, walk 1 m/s
task Front: time 26 s
task Rear: time 26 s
station Left: length 6 m, walk 1 m/s
task Hang: time 45 s
task Wire: time 20 s
station Right: length 6 m, walk 1 m/s
task Hang: time 45 s
task Wire: time 20 s
relief L: walk 1.4 m/s
```
Left and Right each have 65 s of work in a 60 s cycle. Glass calls on every car, as it finishes within
the margin, but it never stops the line. cars.csv has 120 cars with no options.
```
awk 'BEGIN { print "car,options,locked"; for (i = 1; i <= 120; i++) print "K" i ",," }' > cars.csv
keepup plan line.txt cars.csv
```
**Right answer:** `at Left, to Right`, the two stations that need her. With that post entered,
`forecast` says "The line didn't stop in any run". The plan finds it if she's given
`knows Left, knows Right`, so it does 12 minutes worse for someone who knows more.

**What it did:** it posted her `at Glass, to Right`, which leaves 94.4 stops and 12 min 31 s, out of
21 min 20 s. She then helps Glass on every car, and Right on fewer than half. Seeds 1 to 5 all do this,
as does `--runs 1000`. So does entering her at any one of the three stations, or giving Right tasks of
44 and 22 s. With the plan's post entered, it says "No new posts were found that save 1.0 s or more".

README.md does say that a better plan may exist. But one person on three stations has only ten possible
posts, and where she should stand is the question that SPEC.md asks. A supervisor would conclude that
the line needs a second relief worker.

### Bug: three sunroofs in a row are blamed on the cloth bench, which is the quicker one
line.txt:
```
line: cycle 60 s, spacing 6 m, variation 10%
options: sunroof, cloth, leather
station Trim: length 9 m, walk 1 m/s
task Headliner: time 15 s
task Cloth bench: time 28 s, with cloth
task Leather bench: time 32 s, with leather
task Sunroof: time 26 s, with sunroof
```
cars.csv has 40 cars. K3, K13, K23 and K33 have cloth, and the rest have leather. K21, K22 and K23 have
sunroofs.
```
awk 'BEGIN { print "car,options,locked"; for (i = 1; i <= 40; i++)
  print "K" i "," (i % 10 == 3 ? "cloth" : "leather") (i >= 21 && i <= 23 ? " sunroof" : "") "," }' > cars.csv
keepup forecast line.txt cars.csv
```
**Right answer:** "sunroof, 3 in a row" for K23's stop. README.md says that "Pattern" names the option
that puts the car's work "furthest above the shift's average". The average car has 48.6 s of work. One
with cloth and no sunroof has 43 s, so cloth puts it below that, and K23 has 69 s because of its
sunroof. K23 doesn't stop the line without the sunroof, and with leather its stop grows to 17.7 s.

**What it did:** it blamed the shift's costliest stop on "cloth". So does a plan's list of the stops that
remain, with `--swaps 0`. The figures are right, but a supervisor is sent after the wrong option.
```
When  Station  Slot  Car  Chance   Lasts  Pattern
0h22  Trim       22  K22     63%   2.5 s  sunroof, 2 in a row
0h23  Trim       23  K23    100%  13.9 s  cloth
```
