# Notes

## Open questions
The spec is a short brief. These are the answers that the program assumes.

- **What does a relief worker do when she arrives?** She takes whole tasks that nobody has begun, on
  the car that she was called to. Two people never share a task, since that would assume that it
  goes faster. So she can't help where a car has only one task.
- **Must a station's tasks wait for each other?** No. They're begun in the order listed, but any two
  on a car may overlap. Steps that can't overlap should be entered as one task.
- **When does a worker call?** As she begins a task, if the standard times say that she can't finish
  the car in time, and there's another task on it to hand over.
- **Which swaps are "permitted"?** Two unlocked cars that are at most `--reach` places apart. "A few"
  is `--swaps`, and no car is moved twice.

## Rules that must always hold
1. Every car gets each task that it requires exactly once, and no other task.
2. Nobody works outside a station: if a car reaches the end unfinished, the whole line stops.
3. A relief worker helps at one station at a time, and has to walk there.
4. A suggested swap never moves a locked car, and no car is lost or built twice.
5. No suggestion assumes that anyone works or walks faster.
6. A plan is never forecast to stop the line for longer than the shift as I entered it.
7. The same files and seed always give the same answer.
