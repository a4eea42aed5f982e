# Keeping Up With the Line

On a moving assembly line, three sunroofs in a row can carry a worker past the end of her station,
and then the whole line stops. `keepup` runs a shift's car sequence many times with seeded variation
in the task times. It predicts those stops, and recommends where the relief workers should stand and
which few cars to swap.

It's a command for a line's supervisor, and reads two files that she writes. The
[line file](#the-line-file) describes the stations, their tasks and the relief workers. The
[car sequence](#the-car-sequence) lists the shift's cars in the order that they're built.

## A first plan
Build the program in this folder with `stet build -o tmp/keepup`. Here is a line with two stations and
one relief worker, and a shift of six cars that begins with three sunroofs.
```
$ cat example/small-line.txt
line: cycle 60 s, spacing 6 m, variation 5%
options: sunroof

station Roof: length 9 m, walk 1.1 m/s
  task Fit the headliner: time 40 s
  task Bolt in the sunroof: time 30 s, with sunroof

station Seats: length 6 m, walk 1.1 m/s
  task Bolt in the front seats: time 35 s
  task Fit the bench: time 28 s

relief Lupita: walk 1.4 m/s, knows Seats
```
```
$ cat example/small-cars.csv
car,options,locked
K1,sunroof,yes
K2,sunroof,
K3,sunroof,
K4,,
K5,,
K6,,
```
Give both files to `plan`.
```
$ tmp/keepup plan example/small-line.txt example/small-cars.csv
6 cars, one every 60.0 s. Figures are for one shift, averaged over 100 runs with seed 1.

                      Stops  Time lost  9 in 10 within
As entered              6.0     43.5 s          46.2 s
With the posts          1.0     10.0 s          12.7 s
With posts and swaps    0.0      0.0 s           0.0 s

Post the relief workers like this
Relief  Post      Tasks     Working
Lupita  at Seats    6.0  2 min 48 s

Swap these cars
Slot  Car  Options       Slot  Car  Options   Saves
   3  K3   sunroof  <->     5  K5   -        10.0 s
```
As it was entered, the shift stops the line six times. Posting Lupita at Seats, which has more work than
fits in a cycle, leaves one stop. Swapping K3 with K5 breaks up the sunroofs, and removes that one too.
A slot is a place in the sequence, and "9 in 10 within" is the most time that nine runs in ten lose.

There are three commands, which the next sections show on a larger example. `forecast` says where the
line will stop, `plan` says what to do about it, and `trace` shows why it stops at one station. None of
them changes your files. If a file has a mistake, the command says where it is, and exits with 2.

## Where will the line stop?
```
$ tmp/keepup forecast example/line.txt example/cars.csv
240 cars, one every 56.0 s. Figures are for one shift, averaged over 100 runs with seed 1.

Expect 80.7 line stops, losing 12 min 26 s. Nine runs in ten lose at most 13 min 01 s.

Station  Work per car  Calls  Helped  Stops   Time lost
Wiring         53.0 s   10.9    10.9   <0.1      <0.1 s
Roof           51.3 s   34.2     0.0   29.0  4 min 56 s
Cockpit        51.0 s    2.6     0.0    0.8       1.0 s
Carpet         48.9 s    7.3     0.0    2.6       7.5 s
Glass          50.9 s   10.6     0.0    3.8      13.6 s
Seats          52.1 s   42.6     0.0   32.6  4 min 45 s
Bumpers        51.1 s   12.2     0.0   11.2  2 min 22 s
Doors          51.0 s    2.6     0.0    0.8       0.9 s

Relief  Post       Tasks     Working
Lupita  at Wiring   20.4  6 min 33 s

Costliest stops
When  Station  Slot  Car   Chance   Lasts  Pattern
0h26  Roof       25  K125     99%  16.2 s  sunroof, 3 of the last 5
1h49  Roof      110  K210    100%  15.9 s  sunroof, 3 of the last 5
1h50  Roof      111  K211    100%  19.0 s  sunroof, 4 of the last 5
1h53  Roof      114  K214    100%  19.5 s  sunroof, 4 of the last 5
1h58  Roof      119  K219    100%  19.0 s  sunroof, 3 of the last 5
2h00  Roof      120  K220    100%  19.1 s  sunroof, 4 of the last 5
2h42  Bumpers   157  K257    100%  22.3 s  tow, 2 in a row
2h45  Bumpers   159  K259    100%  19.5 s  tow, 3 of the last 5
3h05  Bumpers   180  K280    100%  18.4 s  tow, 2 of the last 5
3h20  Bumpers   195  K295    100%  17.4 s  tow, 2 in a row
and 267 more
```
"When" is the time into the shift. "Helped" counts the calls on which a relief worker arrived in time
to take a task. "Pattern" names the option, or the lack of one, that puts the car's work at that station
furthest above the shift's average. `--runs` and `--seed` choose the runs.

## What should I do about it?
```
$ tmp/keepup plan example/line.txt example/cars.csv
240 cars, one every 56.0 s. Figures are for one shift, averaged over 100 runs with seed 1.

                      Stops    Time lost  9 in 10 within
As entered             80.7  12 min 26 s     13 min 01 s
With the posts         36.3   4 min 01 s      4 min 30 s
With posts and swaps   36.1   3 min 20 s      3 min 46 s

Post the relief workers like this
Relief  Post                               Tasks      Working
Lupita  at Cockpit, from Wiring, to Seats  110.6  30 min 57 s
No relief worker knows Cockpit, which loses 14.3 s a shift.
No relief worker knows Carpet, which loses 14.9 s a shift.
No relief worker knows Bumpers, which loses 2 min 31 s a shift.
No relief worker knows Doors, which loses 9.7 s a shift.

Swap these cars
Slot  Car   Options       Slot  Car   Options              Saves
 180  K280  tow      <->   185  K285  sunroof             14.2 s
 168  K268  -        <->   173  K273  leather tow hybrid  13.1 s
 195  K295  tow      <->   200  K300  -                   13.0 s

…
```
The report goes on to list the stops that remain. A plan chooses posts first, and then swaps. It
suggests up to three swaps, each between two unlocked cars that are up to five slots apart, and moves no
car twice. `--swaps` and `--reach` change those limits.

Lupita knows Wiring, Roof, Glass and Seats, so she only works at those, and Cockpit is just where she
stands. The lines under the posts show where to train someone.

Copy the posts and swaps into your files, and `forecast` gives the plan's figures. A post is printed
without `knows` or `until`, so keep those when you copy it.

A plan never takes a post away, though someone who has to go partway through the shift can cost more
than someone who's absent. To see the shift without her, give her `until 0 min`.

## Why does it stop there?
```
$ tmp/keepup trace example/line.txt example/cars.csv Roof --around K211
Where work is done along Roof
= the worker   + a relief worker   # both   X the line stops

When  Slot  Car   Options  |start                      end|
1h41   103  K203  -        |           ===============    |
1h41   104  K204  sunroof  |       =======================X  calls, stop of 6.1 s
1h43   105  K205  -        |           ================== |
1h43   106  K206  -        |          =================   |
1h44   107  K207  sunroof  |       =======================X  calls, stop of 8.4 s
1h46   108  K208  -        |           =================  |
1h46   109  K209  sunroof  |         =====================X  calls, stop of 1.9 s
1h48   110  K210  sunroof  |           ===================X  calls, stop of 9.2 s
1h49   111  K211  sunroof  |           ===================X  calls, stop of 18.2 s
1h50   112  K212  -        |           ================== |
1h51   113  K213  sunroof  |          ====================X  calls, stop of 11.0 s
1h52   114  K214  sunroof  |           ===================X  calls, stop of 21.4 s
1h54   115  K215  -        |           =================  |
```
This is one of the forecast's runs, and `--run` picks another. Stations that hold the line at once
make one stop, which a forecast puts down to the last to finish. A trace shows it at each of them.

## The line file
```
# Anything after a hash is a comment.
line: cycle 60 s, spacing 6 m, variation 15%, margin 0.3 m
options: sunroof, leather, tow, hybrid

station Roof: length 9 m, walk 1.1 m/s
  task Fit the headliner: time 44 s
  task Bolt in the sunroof: time 18 s, with sunroof
  task Connect the drains: time 8 s, with sunroof, after Bolt in the sunroof

station Seats: length 8 m, walk 1.2 m/s
  task Bolt in the front seats: time 30 s
  task Fit the cloth bench: time 16 s, without leather
  task Fit the leather bench: time 36 s, with leather

relief Lupita: walk 1.4 m/s, at Seats, from Roof, to Seats
relief Mateo: walk 1.3 m/s, knows Seats, until 150 min
```
| Entry | Meaning |
|-|-|
| `line` | It comes first. A car arrives every `cycle`, `spacing` behind the last. A task takes up to `variation` more or less than its standard time. A worker with a task to hand over calls for help if she expects to finish past the end of her station, or within the optional `margin` of it. She also calls if a task runs long and carries her there. |
| `options` | It lists every option that a task or a car may name, so that a misspelling is caught. |
| `station` | It's one worker, and the stretch that she works in. List them in order. Enter a gap as a station with no tasks. |
| `task` | It's work for one person, at the station above it. It's for cars that have every `with` and no `without`. A relief worker only takes whole tasks, so list separately what two people could do side by side. Each `after` names a task that it waits for, which has to be listed above it at the same station. |
| `relief` | She stands `at` a station, and answers calls `from` one `to` another, or else only at her own. Without `at`, she answers none, and `plan` looks for a post for her. Each `knows` names a station that she's trained for. With none, she knows them all. The optional `until` is the time that she has to go. |

Names ignore case, and giving an `after` or a `knows` twice is harmless. [The fine print](#the-fine-print)
has the full rules for `after`, `knows` and `until`.

## The car sequence
The sequence is a CSV in UTF-8, with a row for each car in build order. From a spreadsheet, save it as
"CSV UTF-8". Options are separated by spaces. `locked` is `yes` or `sí` for a car that mustn't move, and
otherwise `no` or blank. Other columns are ignored.

Each row has to be on one line. A file is refused if any cell runs over a line break, even in a column
that's ignored, since a note of two lines can't be told from two rows that stray quotes have joined.
```
car,options,locked
K101,sunroof leather,yes
K102,,
```

## What's proved, and what isn't
In short, it's proved that a plan keeps every car, moves no locked one, assumes that nobody works
faster, and is never forecast to lose more time than the shift as entered. Every reported run is checked
against the rules of the shop floor as the program runs. Reading the files, the simulation's details,
the printed reports and how good a plan is are only tested. `stet prove` checks the proofs, and
`stet test --scripts` runs the tests.

**These are proved,** for every shift once it has been read:
- A plan's sequence has the same cars as yours, with each locked car in its slot. It differs only by
  the plan's swaps, which keep to `--swaps` and `--reach`, and move no car twice.
- A plan keeps your line's task times and walking speeds. Its forecast of time lost is no more than
  that of the shift as entered. That's about the simulated runs, and not a promise for a real shift.
- Posts only change if that saves at least a second a shift, before any swaps. For each relief worker
  whose post changes, putting her alone back at her entered post would lose at least a second more.
- A relief worker's new post covers a station that she knows. If it has a `from` or a `to`, she knows
  that station.
- Each swap is between cars with different tasks, and saves at least a second a shift. Those savings
  add up to what the plan gains on top of its posts.
- A swap is only suggested if it passes a check that its saving is more than chance. The check's
  arithmetic is only tested. It says little with few runs, and nothing with one. Posts get no such
  check.
- The trial runs that shortlist posts and swaps are never the reported runs. The reported runs do
  decide which of those changes are kept, so with few runs a plan's savings can be too hopeful.
- In a reported run, a task takes as long on a car wherever that car is in the sequence, and whoever
  does it. That time is within the variation that you entered.
- A forecast's time lost comes from the seed's runs 1 to `--runs`, and `trace --run N` is drawn from
  run N. The options that a trace picks to show are enough to tell which tasks a car gets there.
- The step that picks who answers a call never picks someone at or after her `until`.
- The time worked out for meeting a car is the first millisecond at which someone could have walked
  to it, if the line neither stops nor starts meanwhile.
- Lengths and walking speeds are never rounded up. A length loses less than the conveyor covers in a
  millisecond, and a walking speed less than a thousandth of the conveyor's speed.

None of this says that a plan finds a saving that's there to be had. That's only tested, as below.

**These are checked at run time,** by an audit of each run in a forecast, a plan's figures or a trace:
- Every car gets each task that it requires exactly once, and no other task.
- No task is begun on a car until every task that the car gets and that it's after, directly or
  through others, has ended.
- The car is inside the station for the whole of a task, which goes no faster than the variation
  allows.
- Nobody does two tasks at once. Everyone has time to walk, at her own speed, from where she began the
  shift and from each task to the next.
- A station's worker works only there, and a relief worker only where her post covers and she knows
  the station.
- A relief worker begins no task at or after her `until`, so at most one of hers ends after it.

It's proved that a run which passes the audit keeps these rules, as src/rules.stet states them, and
that no forecast or trace is made from a run that breaks one. It isn't proved that the simulation
always passes, or always finishes. If a run fails the audit, the command stops with no report. Trial
runs aren't audited, and none of their figures are printed.

**The compiler checks** that the program uses no clock, and no randomness but the seed's.

**The following are only tested:**
- Reading the files, including that no car is lost, which cars are locked, and what each `after` and
  `knows` names, and the time in an `until`.
- That simulated runs pass the audit, and that trials behave as reported runs do.
- When workers call, who answers, that she only sets off once she's called, who takes which ready task,
  who waits, leaves, gives up a car or comes back to one, and that the line stops no longer than it
  has to. Whole runs are compared with a separate model that moves everyone a millisecond at a time.
  Another test checks that nobody passes her margin with a task not begun, unless she calls.
- A forecast's other totals, and the printed reports, including "Pattern" and where to train someone.
  One script compares this page's examples with the program. Another follows a printed plan by hand,
  and checks that it gets the promised forecast.
- That task times follow their distribution, and how good the plans are. On drawn shifts with no
  variation, one relief worker's post is compared with every other on up to eight stations, and with
  those among the overloaded stations on longer lines. A short shift's swap is compared with every
  permitted one, and so is a plan that has swaps to spare.

## The fine print
### The order of tasks
A task is ready on a car once every task that it's `after` has ended there, whoever did it.
If the car doesn't get one of those, the task waits for whatever that one is after. Whoever needs a
task begins the first listed that's ready and that nobody has begun. If tasks are left but none is
ready:
- A relief worker waits beside the car, and answers no other call. When the worker ends her task, the
  relief worker picks first. Waiting isn't counted as "Working", or drawn in a trace.
- The station's worker leaves them all to the relief worker, and goes on to her next car. The line
  still stops if the car that she left reaches the end unfinished.

### What a relief worker knows
A relief worker only answers a call where her post covers and she `knows` the station.
She may stand at one that she doesn't know, or walk through it. A post that covers no station that she
knows is refused.

### Having to go
`until` is a time into the shift, with line stops included, as in "When". It's from
0 to 1440 `min`, with at most three decimals, and `until 0 min` is someone who's absent today.
Forecasts, traces, posts and swaps all allow for it.
- Before that time she works as usual, and will begin a task that's going to run past it.
- From that very moment on, she answers no call and begins no task. She finishes a task that's in her
  hands, which counts in "Tasks" and "Working", but gives up a car that she's walking to or waiting
  beside.
- A call that she had answered isn't passed to anyone else, and the station's worker does what's left.
  If the worker had left that car to her, she walks back to it once the relief worker has gone and her
  own hands are free. Calls that nobody has answered go to the other relief workers.
- The worker doesn't see that coming, and may have begun a long task on her next car. So someone who
  has to go can cost more than someone who's absent.
- For the lines on where to train someone, she still knows her stations.

### Alternatives in "Pattern"
If every car in the sequence has exactly one of several options that the station's tasks name, such as
cloth or leather, "Pattern" judges the car's own against those that the other cars have in its place.
Any other option is judged against having none. The limit is that this goes by the sequence alone. If
even one car has none of them, or two, or one that the station's tasks don't name, each is judged
against having none again. And in a short sequence, unrelated options can pass for alternatives.

### Where to train someone
The lines under a plan's posts name each station that no relief worker knows, and that still loses a
second or more with the plan's posts and swaps. One station's stops can hide another's, so they also name
one that "would lose" a second or more "on its own", as the only station with tasks in the plan's
sequence.

They leave out a station where no car gets more than one task, since nobody can help there. A station
whose tasks are all `after` one another is still named, since a relief worker can take over the rest of a
car there, which frees the worker for her next.

### How far a plan searches
The search is a heuristic, so a better plan may exist. But each relief worker is tried at every post
among the eight stations that would lose the most without help, and a plan only ends with fewer swaps
than you allowed once it has tried every permitted one. So with no variation:
- With one relief worker and up to eight stations, no other post would save a further second a shift,
  before swaps.
- A plan with fewer swaps than `--swaps` leaves no permitted swap that would save a further second.

These times were measured on four cores.

| Plan | Time |
|-|-:|
| The larger example | 1.1 s |
| The same with `--swaps 100`, which ends with 13 | 5.0 s |
| 480 cars, 24 stations and 3 relief workers | 34 s |
| The same with no variation | 8.7 s |
| 600 cars, 40 stations and 3 relief workers | 73 s |
| 600 cars and 41 stations, where no swap helps | 23 s |
| 600 cars and 2 stations with no variation, where 3 swaps are found | 0.03 s |
