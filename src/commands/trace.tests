// What a trace draws.
import server/scenarios
import /src/fixtures { cars_csv, line_of, numbered_cars, roof, shift_of }
import /src/forecast { Forecast, Sampling }
import /src/main { keepup, posted_line, printed, refused, roof_line, three_sunroofs, two_stations }
import /src/wording

test "trace charts the drift, the stop and the recovery" with scenarios {
  expected = """
    Where work is done along Roof
    = the worker   + a relief worker   # both   X the line stops

    When  Slot  Car  Options  |start                      end|
    0h00     1  C1   sunroof  |========================      |
    0h01     2  C2   sunroof  |     ======================== |
    0h02     3  C3   sunroof  |          ====================X  calls, stop of 10.0 s
    0h03     4  C4   -        |           ==============     |
    0h04     5  C5   -        |      ==============          |
    0h05     6  C6   -        | ==============               |
    """
  expect keepup("trace line cars roof", roof_line, three_sunroofs) == printed(expected)
  expect keepup("trace line cars roof", posted_line, three_sunroofs).stdout
    .contains("|          ###########===      |  calls, Ana takes 1 task\n")
}

test "trace shows only its own station's calls and stops, and names who helped" with scenarios {
  roof_chart = keepup("trace line cars Roof", two_stations, three_sunroofs).stdout
  expect roof_chart.count("calls, stop of") == 3

  glass_chart = keepup("trace line cars Glass", two_stations, three_sunroofs).stdout
  expect not glass_chart.contains("calls") and not glass_chart.contains("stop of")
  expect glass_chart.ends_with("   -     6  C6   -        |{" ".repeat(30)}|\n")

  helped = "{two_stations}\nrelief Beto: walk 1.4 m/s, at Roof"
  helped_chart = keepup("trace line cars Roof", helped, three_sunroofs).stdout
  expect helped_chart.count("calls, Beto takes 1 task\n") == 3
}

test "trace shows a stop at each of the stations that hold the line together" with scenarios {
  together = """
    line: cycle 60 s, spacing 6 m, variation 0%
    options: sunroof
    station A: length 6 m, walk 1.1 m/s
      task T: time 80 s, without sunroof
    station B: length 6 m, walk 1.1 m/s
      task T: time 81 s, with sunroof
    """
  expect keepup("trace line cars B", together, cars_csv("SP")).stdout
    .contains("=X  stop of 21.0 s\n")
  expect keepup("trace line cars A", together, cars_csv("SP")).stdout
    .ends_with("=X  stop of 20.0 s, put down to B\n")
}

test "trace shows an option that spares a car a task" with scenarios {
  spared = roof_line.replace("with sunroof", "without sunroof")
  expect keepup("trace line cars Roof", spared, three_sunroofs).stdout.count("sunroof") == 3
}

test "trace can show just the cars around one" with scenarios {
  chart = keepup("trace line cars Roof --around c10", roof_line, cars_csv("P".repeat(20))).stdout
  expect ["C1 ", "C2 ", "C14", "C15"].map(id => chart.contains(id)) == [false, true, true, false]
  expect keepup("trace line cars Doors", roof_line, three_sunroofs)
    == refused("there's no station named `Doors`")
  expect keepup("trace line cars Roof --around Z", roof_line, three_sunroofs)
    == refused("there's no car `Z` in the sequence")
}

test "trace shows the cars around one even if they have no work there" with scenarios {
  line = """
    line: cycle 60 s, spacing 6 m, variation 0%, margin 0 m
    options: sunroof, tow
    station Roof: length 6 m, walk 1 m/s
      task Sunroof: time 80 s, with sunroof
    station Hitch: length 6 m, walk 1 m/s
      task Hitch: time 85 s, with tow
    """
  expected = """
    Where work is done along Roof
    = the worker   + a relief worker   # both   X the line stops

    When  Slot  Car  Options  |start                      end|
       -     3  K3   -        |                              |
       -     4  K4   -        |                              |
       -     5  K5   -        |                              |
       -     6  K6   -        |                              |
       -     7  K7   -        |                              |
       -     8  K8   -        |                              |
       -     9  K9   -        |                              |
       -    10  K10  -        |                              |
    0h10    11  K11  sunroof  |==============================X  stop of 20.0 s, put down to Hitch
       -    12  K12  -        |                              |
       -    13  K13  -        |                              |
       -    14  K14  -        |                              |
       -    15  K15  -        |                              |
    """
  sequence = numbered_cars(18, number => match number {
    10 => "tow"
    11 => "sunroof"
    else => ""
  })

  expect keepup("trace line cars roof --around k11", line, sequence) == printed(expected)
}

test "trace shows the forecast's run of the same number and seed" with scenarios {
  // At 3%, only the third sunroof can stop the line, so a run adds just that stop to a forecast.
  shift = shift_of(roof, "sSSPPP", variation: 3)
  totals = [1, 2, 3].map(runs => Forecast(shift, Sampling { seed: 7, runs }).stopped_ms())
  stops = [totals[0], totals[1] - totals[0], totals[2] - totals[1]].map(ms => wording.mean_time(ms))
  expect Set.of(stops).size == 3

  varied = line_of(roof, variation: 3)
  for (option, index) in [("", 0), ("--run 1", 0), ("--run 2", 1), ("--run 3", 2)] {
    chart = keepup("trace line cars Roof --seed 7 {option}", varied, three_sunroofs).stdout
    expect chart.count("stop of") == 1 and chart.contains("stop of {stops[index]}\n")
  }
}
