part of audit

// It's enough to look at where the work began and ended.
proof fn is_inside_throughout(shift: Shift, stops: [Stop], work: Work) {
  require rules.stops_are_in_order(stops), work.station < shift.line.stations.size
  require rules.car_place(shift.line.cycle_ms, stops, work.job.slot, work.began)
    >= shift.line.stations[work.station].start
  require rules.car_place(shift.line.cycle_ms, stops, work.job.slot, work.ended)
    <= shift.line.stations[work.station].end
  claim rules.stays_inside_station(shift, stops, work)

  prove every now in work.began..=work.ended {
    work.began - rules.stopped_by(stops, work.began)
      <= now - rules.stopped_by(stops, now)
      <= work.ended - rules.stopped_by(stops, work.ended)
  } by {
    rules.line_only_pauses(stops, work.began, now)
    rules.line_only_pauses(stops, now, work.ended)
  }
}

// Two walks in a row are no quicker than going straight there.
proof fn walks_on(shift: Shift, stops: [Stop], log: [Work], person: Int, from: Point, to: Point) {
  require rules.could_be_at(shift, stops, log, person, from)
  require rules.can_walk(rules.pace_of(shift, person), from, to)
  claim rules.could_be_at(shift, stops, log, person, to)
}
