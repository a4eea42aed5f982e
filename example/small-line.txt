line: cycle 60 s, spacing 6 m, variation 5%
options: sunroof

station Roof: length 9 m, walk 1.1 m/s
  task Fit the headliner: time 40 s
  task Bolt in the sunroof: time 30 s, with sunroof

station Seats: length 6 m, walk 1.1 m/s
  task Bolt in the front seats: time 35 s
  task Fit the bench: time 28 s

relief Lupita: walk 1.4 m/s, knows Seats
