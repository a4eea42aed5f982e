# A trim line. The times are made up.
line: cycle 56 s, spacing 6 m, variation 15%, margin 0.3 m
options: sunroof, leather, tow, hybrid

station Wiring: length 9 m, walk 1.1 m/s
  task Lay the floor harness: time 30 s
  task Clip the connectors: time 19 s, after Lay the floor harness
  task Route the battery cable: time 20 s, with hybrid
  task Add the trailer loom: time 7 s, with tow, after Lay the floor harness

station Roof: length 9 m, walk 1.1 m/s
  task Fit the headliner: time 28 s
  task Fit the visors: time 16 s, after Fit the headliner
  task Bolt in the sunroof: time 18 s, with sunroof
  task Connect the drains: time 8 s, with sunroof, after Bolt in the sunroof

station Cockpit: length 7 m, walk 1.1 m/s
  task Mount the dashboard: time 35 s
  task Connect the steering: time 16 s, after Mount the dashboard

station Carpet: length 7 m, walk 1.2 m/s
  task Lay the carpet: time 32 s
  task Fit the sill trim: time 15 s, after Lay the carpet
  task Fit the battery duct: time 12 s, with hybrid

station Glass: length 8 m, walk 1 m/s
  task Set the windshield: time 27 s
  task Set the rear window: time 20 s
  task Seal the roof panel: time 14 s, with sunroof

station Seats: length 8.5 m, walk 1.1 m/s
  task Bolt in the front seats: time 30 s
  task Fit the cloth bench: time 16 s, without leather
  task Fit the leather bench: time 22 s, with leather
  task Connect the seat heaters: time 14 s, with leather, after Bolt in the front seats

station Bumpers: length 8.5 m, walk 1.2 m/s
  task Hang the front bumper: time 24 s
  task Hang the rear bumper: time 24 s
  task Torque the tow hitch: time 26 s, with tow

station Doors: length 7 m, walk 1.1 m/s
  task Hang the front doors: time 26 s
  task Hang the rear doors: time 25 s

relief Lupita: walk 1.4 m/s, at Wiring, knows Wiring, knows Roof, knows Glass, knows Seats
