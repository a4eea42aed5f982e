# Notes

## Rules that must always hold
1. Every car gets each task that it requires exactly once, and no other task.
2. No task is begun on a car until every task that the car gets and that it's after, directly or
   through others, has ended.
3. Nobody works outside a station: if a car reaches the end unfinished, the whole line stops.
4. A relief worker helps at one station at a time, and has to walk there. She only helps at a station
   that her post covers and that she knows, and a station's worker keeps to her own.
5. No relief worker is sent to a car, or begins a task, at or after her `until`.
6. No worker is carried past her margin, or holds the line, with a task on her car that nobody has
   begun, without having called.
7. Every car in the sequence is in the forecast, or the file is refused.
8. The same files and seed always give the same answer.
9. A suggested swap never moves a locked car, and no car is lost or built twice.
10. No suggestion assumes that anyone works or walks faster.
11. A plan is never forecast to stop the line for longer than the shift as it was entered.
12. Nobody's post changes for less than a second a shift, on the reported runs and before any swaps.
    The new posts have to save that together, and putting any one person back at her entered post has
    to lose that much more. That goes for widening what she covers, and for someone who had no post.
    Two people who trade places needn't save a second between them, on top of the others' moves.
13. With no variation, one relief worker and up to eight stations, no other post would save a further
    second a shift, before swaps.
14. With no variation, a plan with fewer swaps than `--swaps` leaves no permitted swap that would save
    a further second a shift.

## Other rules
These are the ones that neither SPEC.md nor README.md gives.

### The shift
- A shift starts with an empty line, as its first car enters the first station, and lasts until all
  of its work is done. There are no breaks, and the line stops and restarts instantly.
- A worker moves with her car, then walks to the next one that has a task for her. She never goes
  upstream of her station. During a stop, everyone carries on working and walking.
- Task times follow a triangular distribution. A car's times depend on the seed, the run and its id
  as it's spelled.

### Calls
- A worker calls at most once for a car, and only if it has a task at her station that nobody has
  begun, ready or not, besides the one in her hands. She calls as she begins a task, going by the
  standard times, or in the middle of one, as the car reaches the margin. If her task ends at that
  very moment, she begins the next, and the standard times decide.
- With no margin, a call at the station's end is made even though the line stops, and help can arrive
  during the stop.
- A relief worker waits halfway along her station, and walks back there when she's free. She can be
  called while she's on the way back.
- Calls are answered oldest first, each by the one free relief worker who may answer it and can get
  there first. Of calls that are made at the same moment, the furthest upstream is the oldest.
- Who can get there first is judged as if the line went on moving, or standing, as it was just before.
  That goes for a call at the moment that it stops, too.
- A relief worker only takes tasks on the car that she was called to, and moves with it while she
  waits. She turns back if the worker begins its last task before she arrives.

### Sharing a car
- A task is ready at the very moment that the last one that it's after ends. If both people need a
  task at the same moment, the worker picks first, unless the relief worker was already waiting.
- A worker with no ready task leaves the car even to a relief worker whose `until` has passed. She may
  then call for her next car, and another relief worker may answer.
- A worker only comes back to a car that she left if its relief worker goes with tasks not begun. She
  first finishes a task that's in her hands, even one that she began at that very moment. She then
  takes her cars in order, so one that she was partway through waits for her.

### Reports and plans
- For "Pattern", an option that no car has isn't an alternative, so one that every car has is judged
  against having none. The lack of an alternative is never named. If an option is in several sets of
  alternatives, it's judged against all that another car has from those sets.
- A post that doesn't change is printed even if it ends at a station that she doesn't know.
- The lines on training are in line order, and are printed whether or not a post changes. They go by a
  station's time before it's rounded, and try a station on its own with the plan's runs. Someone who
  has no post still knows her stations, and a line with no relief workers gets no such lines.
- A swap's saving is on top of the posts and of the swaps listed above it. It counts as more than
  chance if it's more than twice its standard error. With `--runs 1` there's no such error, so saving
  a second is enough.
- Stops that no swap can shorten don't hide one that a swap can.

### The files
- Car ids are compared without regard to case, and two cars can't have the same one.
- In a sequence, a line break is an LF or a CR. A quote that's still open at one is reported before
  any other mistake in the file, at the line on which its row begins.
- A file that isn't UTF-8 is refused. For a sequence, the message says to save it as "CSV UTF-8".
- A line file can't have control characters other than tabs, even in a comment.
- Numbers need their unit and have at most three decimals. The cycle is 1 to 3600 s, a task 0.1 to
  3600 s, a station or the spacing 1 to 100 m, the margin up to 100 m and the variation up to 90%.
  Walking is 0.1 to 10 m/s, and has to be faster than the line. An `until` can only be given once.
