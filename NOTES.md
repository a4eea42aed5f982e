# Notes

## Open questions
- Should a plan ever take someone's post away? Someone who has to go can cost more than someone who's
  absent, so having no post can beat every post. But a new post has to cover a station that she knows,
  so the plan never suggests none, and rule 15 only compares posts.
- Should the lines on training also leave out a station whose tasks are all `after` one another? No
  two can be done side by side there. It's named, since a car there gets more than one task.

## Rules that must always hold
1. Every car gets each task that it requires exactly once, and no other task.
2. Nobody works outside a station: if a car reaches the end unfinished, the whole line stops.
3. A relief worker helps at one station at a time, and has to walk there. She only helps where her
   post covers, and a station's worker keeps to her own.
4. A suggested swap never moves a locked car, and no car is lost or built twice.
5. No suggestion assumes that anyone works or walks faster.
6. A plan is never forecast to stop the line for longer than the shift as it was entered.
7. The same files and seed always give the same answer.
8. Every car in the sequence is in the forecast, or the file is refused.
9. No worker is carried past her margin, or holds the line, with a task on her car that nobody has
   begun, without having called.
10. Nobody's post changes for less than a second a shift.
11. No task is begun on a car until every task that the car gets and that it's after, directly or
    through others, has ended.
12. No forecast or plan has a relief worker working at a station that she doesn't know.
13. No relief worker is sent to a car, or begins a task, at or after her `until`.
14. A file with no `until` gets the figures in a forecast or a trace that it got before there was
    such a word.
15. With no variation, one relief worker and up to eight stations, no other post would save a further
    second a shift, before swaps.
16. With no variation, a plan with fewer swaps than `--swaps` leaves no permitted swap that would save
    a further second a shift.

## Other rules
- A shift starts with an empty line, as its first car enters the first station, and lasts until all
  of its work is done. There are no breaks, and the line stops and restarts instantly.
- A worker moves with her car, then walks to the next one that has a task for her. She never goes
  upstream of her station. During a stop, everyone carries on working and walking.
- Task times follow a triangular distribution. A car's times depend on the seed, the run and its id
  as it's spelled, and not on its slot or on who does the work.
- A worker calls at most once for a car, and only if it has a task at her station that nobody has
  begun, besides the one in her hands. She calls as she begins a task, if the standard times would
  finish the car past the margin, or in the middle of one, as the car reaches the margin. If her task
  ends at that very moment, she begins the next, and the standard times decide. A task that nobody
  has begun counts, ready or not.
- With no margin, the station's end takes its place. A call there is made even though the line stops,
  and help can arrive during the stop.
- A relief worker takes whole tasks that nobody has begun, and only on the car that she was called
  to. So she can't help where a car has only one task.
- An `after` names a task that's listed above at the same station. A task is ready on a car once each
  task that it's after has ended there, even at that very moment, whoever did it. If the car doesn't
  get that task, it waits for whatever that one is after, and so on.
- Whoever needs a task at a car begins the first listed that's ready and that nobody has begun. When
  the worker ends a task, a relief worker who was already waiting there picks first. At any other tie
  the worker does, as when the relief worker arrives or ends a task at that same moment.
- A relief worker who finds tasks left, but none ready, waits beside the car and moves with it. She
  isn't free for another call. Waiting isn't counted as "Working", or drawn in a trace.
- A station's worker never waits for a task. If none that's left is ready, she leaves them all to the
  relief worker, even one whose `until` has passed, and walks to her next car. The car that she left
  still stops the line if it reaches the end unfinished. She may call for her next car meanwhile, and
  another relief worker may answer.
- `until` is a time into the shift, with line stops included. Before it, a relief worker works as if
  she had none. At it, she gives up a car that she's walking to or waiting beside, and only finishes a
  task that's in her hands, which counts in "Tasks" and "Working". A call that she had answered isn't
  passed on or made again, and the station's worker does what's left.
- A worker only comes back to a car that she left if its relief worker goes with tasks not begun. She
  first finishes a task that's in her hands, even one that she began at that very moment. She then
  takes her cars in order, so one that she was partway through waits for her. She doesn't see it
  coming and stay by the car.
- A relief worker with no `knows` knows every station. She may stand at, or walk through, one that she
  doesn't know. A post that covers no station that she knows is refused.
- A relief worker waits halfway along her station, and walks back there when she's free. She can be
  called while she's on the way back.
- Calls are answered oldest first, each by the one free relief worker who covers the station, knows
  it and can get there first. She turns back if the worker begins the car's last task before she
  arrives. Of calls that are made at the same moment, the furthest upstream is the oldest.
- Who can get there first is judged as if the line went on moving, or standing, as it was just before.
  That goes for a call at the moment that it stops, too.
- Stations that hold the line at once make one stop. It's put down to the last to finish, so that the
  stations add up to the total.
- For "Pattern", an option that no car has isn't an alternative, so one that every car has is judged
  against having none. The lack of an alternative is never named. If an option is in several sets of
  alternatives, it's judged against all that another car has from those sets.
- A permitted swap is between two unlocked cars that are at most `--reach` places apart. "A few" is
  `--swaps`, and no car is moved twice.
- A plan chooses posts first, and then swaps.
- On the reported runs, before any swaps, the new posts together have to save at least a second a
  shift. So does each person's: putting her alone back at her entered post has to lose at least a
  second a shift more. That goes for widening what she covers, and for someone who had no post. The
  swaps' test against chance doesn't apply to posts.
- Two people who trade places needn't save a second between them, on top of the others' moves.
- A new post covers a station that she knows, and she knows any `from` or `to` that it prints. A post
  that doesn't change is printed as before, and no post is printed with `knows` or `until`.
- Under its table of posts, new or not, `plan` names each station that no relief worker knows and that
  loses at least a second a shift with the plan's posts and swaps, in line order. That's the time
  that's put down to the station, before it's rounded. One that loses less is named in the same list if
  it would lose a second as the only station with tasks, with the plan's sequence and the same runs.
  Someone who has no post, or has to go, still knows her stations, and a line with no relief workers
  gets no such lines. Nor does a station where no car in the sequence gets more than one task.
- A swap is only suggested if it saves at least a second a shift, and more than twice the standard
  error of that saving. `plan` accepts `--runs 1`, where there's no such error, so saving a second is
  enough. A swap's saving is on top of the posts and of the swaps listed above it. Cars that need the
  same tasks are never swapped.
- Stops that no swap can shorten don't hide one that a swap can. Before a plan ends with fewer swaps
  than `--swaps`, it tries every permitted one, and so takes longer.
- Changes are picked on trial runs of their own, and then have to pay on the reported runs too.
- Names and car ids are compared without regard to case. Two cars can't have the same id. Giving an
  `after` or a `knows` twice is harmless.
- In a sequence, a line break is an LF or a CR. A quote that's still open at one is reported before
  any other mistake in the file, at the line on which its row begins.
- A file that isn't UTF-8 is refused. For a sequence, the message says to save it as "CSV UTF-8".
- A line file can't have control characters other than tabs, even in a comment.
- Numbers need their unit and have at most three decimals. The cycle is 1 to 3600 s, a task 0.1 to
  3600 s, a station or the spacing 1 to 100 m, the margin up to 100 m and the variation up to 90%.
  Walking is 0.1 to 10 m/s, and has to be faster than the line. An `until` is 0 to 1440 min, and can
  only be given once.
- A length is rounded down to a millisecond of the conveyor's travel, and a walking speed to a
  thousandth of the conveyor's speed.
