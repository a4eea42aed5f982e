// Measures how much each station needs help, which tells the search for posts where to look.
import ./line { Line, Relief }
import ./shift { Shift }
import ./trials

// What a station does by itself with no help, over all of the trial runs.
pub data Need { station: Size, calls: Int, stopped_ms: Int = 0 }

// Returns the stations that call for help. Each is tried by itself, since one station's stops let
// the others catch up, and so hide their need.
//
// Don't merge this with `Shift.with_tasks_only_at`. A task's luck goes by its station's number, and
// here every station is number 0 on a line of its own, so it draws other times than it does in the
// shift. Using either in place of the other would change what a plan says.
pub fn station_needs(shift: Shift, seed: Int) -> List<Need> {
  var needs = List<Need>()
  for index, station in shift.line.stations {
    line = Line { ..shift.line, stations: [station], relief: [] }
    runs = trials.runs(Shift { line, cars: copy shift.cars, posts: [] }, seed)
    calls = runs.sum(run => run.calls.size)
    stopped_ms = runs.sum(run => run.stopped_ms())
    if calls > 0 { needs.push(Need { station: index, calls, stopped_ms }) }
  }

  needs
}

pub fn known_to(relief: Relief, needs: [Need]) -> List<Need> {
  needs.filter(need => relief.knows(need.station))
}
