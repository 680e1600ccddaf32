// These tests run the real main on a simulated machine.
import server/scenarios { CommandResult, run_command }

const one_day: [u8] = embed "../scenarios/one-day.txt"
const one_day_bulletins: [u8] = embed "../test/one-day.out"

fn with_tool(scene: fn()) {
  scenarios.run(main, autostart: false, files: [("one-day.txt", one_day.utf8_lossy())], scene)
}

test "the sample scenario prints its bulletins" with scenarios {
  with_tool(() => {
    expect run_command("run one-day.txt --rows")
      == CommandResult { stdout: one_day_bulletins.utf8_lossy() }
  })
}

test "an area is drawn, unless it fills the chart" with scenarios {
  with_tool(() => {
    printed = run_command("run one-day.txt").stdout
    expect printed.count("#X#") == 3 and printed.count("the whole chart is marked") == 1
  })
}

test "a mistake in the scenario exits with 1, and a missing file with 2" with scenarios {
  with_tool(() => {
    expect run_command("run", input: "chart 5 5\nstation Kalpa 6,1\n")
      == CommandResult { exit_code: 1, stderr: "lastnews: line 2: 6,1 is off the chart\n" }
    expect run_command("run", input: "").exit_code == 1
    expect run_command("run x")
      == CommandResult { exit_code: 2, stderr: "lastnews: \"x\": no such file or folder\n" }
  })
}

test "what invent prints can be piped to run" with scenarios {
  with_tool(() => {
    outcome = run_command("run", input: run_command("invent --seed 3 --boats 4").stdout)
    expect outcome.exit_code == 0 and outcome.stdout.contains("== 16:00 at Kalpa")
    expect run_command("invent --days 0").exit_code == 2
  })
}

test "bulletins are printed in order of time, and none knows the future" with scenarios {
  input = one_day.utf8_lossy().replace("12:30 bulletin\n", "") + "12:30 bulletin\n"
  with_tool(() => {
    expect run_command("run --rows", input: input)
      == CommandResult { stdout: one_day_bulletins.utf8_lossy() }
  })
}

test "the truth shows a boat that broke its stated speed, and one that opted out" with scenarios {
  input = """
    chart 60 20
    station Kalpa 1,1
    boat Amal from Kalpa speed 2 memory 1
    boat Bela from Kalpa speed 9 opts out
    05:00 Amal leaves for Kalpa by 07:00
    08:00 Amal at 50,1
    05:00 Bela leaves for Kalpa by 17:00
    07:00 Bela at 1,15
    07:30 Bela distress leak
    08:00 bulletin
    """
  with_tool(() => {
    printed = run_command("run --truth", input: input).stdout
    expect printed.contains("  Truth      late in square 50,1, OUTSIDE the area\n")
    expect printed.ends_with("\nUNLISTED Bela is in distress in square 1,15\n\n")
    expect run_command("run one-day.txt --truth").stdout.contains("ashore in square 18,1, inside")
  })
}

fn expect_prints(input: Str, printed: Str, command: Str = "run --rows") {
  with_tool(() => {
    expect run_command(command, input: input) == CommandResult { stdout: printed }
  })
}

// Dina brings Bela's second landing report to Kalpa, but nobody brings her first.
test "a station clears a landed trip's note, though an earlier landing report is missing"
    with scenarios {
  input = """
    chart 16 8
    range boats 1 shore 1
    station Kalpa 1,1
    beach Sandspit 16,1
    boat Amal from Sandspit speed 4 memory 0
    boat Bela from Sandspit speed 4 memory 0
    boat Cora from Kalpa speed 5 memory 1
    boat Dina from Kalpa speed 5 memory 1
    03:00 Bela leaves for Sandspit by 05:00
    04:00 Bela lands Sandspit
    05:00 Bela leaves for Sandspit by 12:00
    07:00 Bela at 10,5
    07:00 Bela distress taking water
    08:00 Bela at 10,5
    10:00 Bela lands Sandspit
    05:00 Cora leaves for Kalpa by 12:00
    07:15 Cora at 10,5
    09:30 Cora lands Kalpa
    07:00 Dina leaves for Kalpa by 14:00
    10:30 Dina at 16,1
    14:00 Dina lands Kalpa
    11:00 lost Cora Dina until 00:00+2
    00:00 lost Amal until 07:00+1
    04:00+1 Amal leaves for Sandspit by 10:00+1
    07:00+1 Amal at 8,7
    05:00+1 Cora leaves for Kalpa by 12:00+1
    08:00+1 Cora at 8,7
    10:30+1 Cora lands Kalpa
    11:00+1 bulletin
    """
  printed = """
    == 11:00+1 at Kalpa: 0 in distress, 1 overdue ==

    OVERDUE Amal, trip 1, due at Sandspit by 10:00+1, 1h00m late
      Last news  checked in at 08:16+1 in square 8,7
                 carried by Cora; reached Kalpa at 10:14+1
      Search     begin in square 8,7 and work toward Sandspit (16,1)
      Area       128 squares, after 2h44m at up to 4 knots, and more beyond the chart
                 rows 1-8: columns 1-16


    """
  expect_prints(input, printed)
}

// Kalpa has closed only Amal's second trip when Cora calls there, on her way to Mutwal.
test "a later trip's landing doesn't clear an earlier trip's note" with scenarios {
  input = """
    chart 16 8
    range boats 1 shore 1
    station Kalpa 1,1
    station Mutwal 16,1
    beach Sandspit 8,1
    boat Amal from Sandspit speed 4 memory 0
    boat Cora from Sandspit speed 5 memory 1
    boat Dina from Kalpa speed 5 memory 1
    00:00 lost Kalpa Mutwal until 20:00
    04:00 Amal leaves for Sandspit by 07:00
    05:00 Amal at 8,4
    05:00 Amal distress taking water
    06:00 Amal lands Sandspit
    06:30 Amal leaves for Sandspit by 09:00
    07:30 Amal lands Sandspit
    04:00 Cora leaves for Mutwal by 18:00
    05:00 Cora at 8,4
    05:10 lost Amal Cora until 20:00
    00:00 lost Cora Dina until 20:00
    06:00 Cora at 6,7
    10:00 Cora at 6,7
    12:00 Cora at 1,1
    15:00 Cora lands Mutwal
    06:30 Dina leaves for Kalpa by 12:00
    08:00 Dina at 8,1
    09:30 Dina lands Kalpa
    15:30 bulletin
    """
  printed = """
    == 15:30 at Kalpa: 1 in distress, 0 overdue ==

    DISTRESS Amal, trip 1, due at Sandspit by 07:00, 8h30m late
      Distress   "taking water" at 05:00 in square 8,4
                 carried by Cora; reached Kalpa at 11:45
      Last news  landed at Sandspit at 07:30 in square 8,1
                 carried by Dina; reached Kalpa at 09:17
      Remark     that was on trip 2, but trip 1 has no landing report
      Search     begin by asking at Sandspit
      Area       128 squares, after 8h00m at up to 4 knots, and more beyond the chart
                 rows 1-8: columns 1-16

    == 15:30 at Mutwal: 1 in distress, 0 overdue ==

    DISTRESS Amal, trip 1, due at Sandspit by 07:00, 8h30m late
      Last news  "taking water" at 05:00 in square 8,4
                 carried by Cora; reached Mutwal at 14:48
      Search     begin in square 8,4 and work outward
      Area       128 squares, after 10h30m at up to 4 knots, and more beyond the chart
                 rows 1-8: columns 1-16


    """
  expect_prints(input, printed)
}

// Cora has no room for Bela's all-clear, and then meets Dina, who still has Bela's note.
test "a stale copy of a note that was called off doesn't push out one that stands" with scenarios {
  input = """
    chart 16 8
    range boats 1 shore 1
    station Kalpa 1,1
    beach Sandspit 16,1
    boat Amal from Sandspit speed 4 memory 0
    boat Bela from Sandspit speed 4 memory 0
    boat Cora from Kalpa speed 5 memory 1
    boat Dina from Sandspit speed 5 memory 1
    04:00 Amal leaves for Sandspit by 18:00
    07:00 Amal at 10,8
    07:00 Amal distress sinking
    06:00 Bela leaves for Sandspit by 18:00
    07:30 Bela at 12,4
    07:30 Bela distress net in the propeller
    08:30 Bela all-clear
    06:00 Dina leaves for Sandspit by 18:00
    07:30 Dina at 12,4
    07:40 Dina at 12,4
    09:00 Dina at 6,3
    06:00 Cora leaves for Kalpa by 18:00
    07:30 Cora at 3,8
    09:00 Cora at 10,8
    10:00 Cora at 12,4
    11:30 Cora at 6,3
    13:00 Cora lands Kalpa
    13:30 bulletin
    """
  printed = """
    == 13:30 at Kalpa: 1 in distress, 0 overdue ==

    DISTRESS Amal, trip 1, due at Sandspit by 18:00
      Last news  "sinking" at 07:00 in square 10,8
                 carried by Cora; reached Kalpa at 12:44
      Search     begin in square 10,8 and work outward
      Area       128 squares, after 6h30m at up to 4 knots, and more beyond the chart
                 rows 1-8: columns 1-16


    """
  expect_prints(input, printed)
}

// Cora never hears Bela's all-clear from Bela, but Kalpa has it.
test "a station's word of an all-clear frees the room that the note took" with scenarios {
  input = """
    chart 16 8
    range boats 1 shore 1
    station Kalpa 1,1
    beach Sandspit 16,1
    boat Amal from Sandspit speed 4 memory 0
    boat Bela from Kalpa speed 4 memory 0
    boat Cora from Kalpa speed 5 memory 1
    05:00 Bela leaves for Kalpa by 20:00
    05:15 Bela at 2,1
    05:15 Bela distress fouled anchor
    05:30 lost Bela Cora until 20:00
    06:00 Bela all-clear
    04:00 Amal leaves for Sandspit by 10:00
    07:00 Amal at 8,7
    06:30 Cora leaves for Kalpa by 12:00
    08:30 Cora at 8,7
    10:30 Cora lands Kalpa
    11:00 bulletin
    """
  printed = """
    == 11:00 at Kalpa: 0 in distress, 1 overdue ==

    OVERDUE Amal, trip 1, due at Sandspit by 10:00, 1h00m late
      Last news  checked in at 08:42 in square 8,7
                 carried by Cora; reached Kalpa at 10:17
      Search     begin in square 8,7 and work toward Sandspit (16,1)
      Area       128 squares, after 2h18m at up to 4 knots, and more beyond the chart
                 rows 1-8: columns 1-16


    """
  expect_prints(input, printed)
}

test "a note that's already ashore gives way to an older one that isn't" with scenarios {
  input = """
    chart 16 8
    range boats 1 shore 1
    station Kalpa 1,1
    boat Amal from Kalpa speed 4 memory 0
    boat Bela from Kalpa speed 4 memory 0
    boat Cora from Kalpa speed 5 memory 1
    05:00 Amal leaves for Kalpa by 18:00
    07:30 Amal at 8,6
    07:30 Amal distress sinking
    07:45 Bela leaves for Kalpa by 18:00
    08:00 Bela at 2,1
    08:00 Bela distress engine failed
    08:30 Cora leaves for Kalpa by 18:00
    10:30 Cora at 8,6
    12:30 Cora at 8,6
    14:30 Cora lands Kalpa
    15:00 bulletin
    """
  printed = """
    == 15:00 at Kalpa: 2 in distress, 0 overdue ==

    DISTRESS Amal, trip 1, due at Kalpa by 18:00
      Last news  "sinking" at 07:30 in square 8,6
                 carried by Cora; reached Kalpa at 14:17
      Search     begin in square 8,6 and work outward
      Area       128 squares, after 7h30m at up to 4 knots, and more beyond the chart
                 rows 1-8: columns 1-16

    DISTRESS Bela, trip 1, due at Kalpa by 18:00
      Distress   "engine failed" at 08:00 in square 2,1
                 heard directly; reached Kalpa at 08:00
      Last news  checked in at 15:00 in square 2,1
                 heard directly; reached Kalpa at 15:00
      Search     begin in square 2,1 and work outward
      Area       6 squares, after 0h00m at up to 4 knots
                 rows 1-2: columns 1-3


    """
  expect_prints(input, printed)
}

test "a new note isn't taken to be ashore or called off because an earlier one was" with scenarios {
  input = """
    chart 16 8
    range boats 1 shore 1
    station Kalpa 1,1
    boat Amal from Kalpa speed 4 memory 0
    boat Bela from Kalpa speed 4 memory 0
    boat Cora from Kalpa speed 5 memory 1
    04:00 Amal leaves for Kalpa by 18:00
    04:15 Amal at 2,1
    04:15 Amal distress small leak
    05:00 Amal at 2,1
    05:00 Amal all-clear
    07:30 Amal at 8,6
    07:30 Amal distress sinking
    07:45 Bela leaves for Kalpa by 19:00
    08:00 Bela at 2,1
    08:00 Bela distress engine failed
    08:30 Cora leaves for Kalpa by 18:00
    10:30 Cora at 8,6
    12:30 Cora lands Kalpa
    13:00 bulletin
    """
  printed = """
    == 13:00 at Kalpa: 2 in distress, 0 overdue ==

    DISTRESS Amal, trip 1, due at Kalpa by 18:00
      Last news  "sinking" at 07:30 in square 8,6
                 carried by Cora; reached Kalpa at 12:17
      Search     begin in square 8,6 and work outward
      Area       128 squares, after 5h30m at up to 4 knots, and more beyond the chart
                 rows 1-8: columns 1-16

    DISTRESS Bela, trip 1, due at Kalpa by 19:00
      Distress   "engine failed" at 08:00 in square 2,1
                 heard directly; reached Kalpa at 08:00
      Last news  checked in at 13:00 in square 2,1
                 heard directly; reached Kalpa at 13:00
      Search     begin in square 2,1 and work outward
      Area       6 squares, after 0h00m at up to 4 knots
                 rows 1-2: columns 1-3


    """
  expect_prints(input, printed)
}

test "a second note isn't taken to be ashore because the first is" with scenarios {
  input = """
    chart 16 8
    range boats 1 shore 1
    station Kalpa 1,1
    boat Amal from Kalpa speed 4 memory 0
    boat Bela from Kalpa speed 4 memory 0
    boat Cora from Kalpa speed 5 memory 1
    04:00 Amal leaves for Kalpa by 18:00
    04:15 Amal at 2,1
    04:15 Amal distress no rudder
    07:30 Amal at 8,6
    07:30 Amal distress man overboard
    07:45 Bela leaves for Kalpa by 19:00
    08:00 Bela at 2,1
    08:00 Bela distress engine failed
    08:30 Cora leaves for Kalpa by 18:00
    10:30 Cora at 8,6
    12:30 Cora lands Kalpa
    13:00 bulletin
    """
  printed = """
    == 13:00 at Kalpa: 2 in distress, 0 overdue ==

    DISTRESS Amal, trip 1, due at Kalpa by 18:00
      Last news  "no rudder; man overboard" at 07:30 in square 8,6
                 carried by Cora; reached Kalpa at 12:17
      Search     begin in square 8,6 and work outward
      Area       128 squares, after 5h30m at up to 4 knots, and more beyond the chart
                 rows 1-8: columns 1-16

    DISTRESS Bela, trip 1, due at Kalpa by 19:00
      Distress   "engine failed" at 08:00 in square 2,1
                 heard directly; reached Kalpa at 08:00
      Last news  checked in at 13:00 in square 2,1
                 heard directly; reached Kalpa at 13:00
      Search     begin in square 2,1 and work outward
      Area       6 squares, after 0h00m at up to 4 knots
                 rows 1-2: columns 1-3


    """
  expect_prints(input, printed)
}

test "a note that's ashore is still carried to a station that's cut off" with scenarios {
  input = """
    chart 16 8
    range boats 1 shore 1
    station Kalpa 1,1
    station Mutwal 16,1
    boat Amal from Kalpa speed 4 memory 0
    boat Bela from Kalpa speed 4 memory 0
    boat Cora from Kalpa speed 5 memory 1
    00:00 lost Kalpa Mutwal until 20:00
    05:00 Amal leaves for Kalpa by 18:00
    05:15 Amal at 2,1
    05:15 Amal distress engine failed
    05:00 Bela leaves for Kalpa by 18:00
    07:00 Bela at 8,3
    07:30 Bela plans Kalpa by 19:00
    06:00 Cora leaves for Mutwal by 12:00
    08:00 Cora at 8,3
    10:00 Cora lands Mutwal
    10:30 bulletin
    """
  printed = """
    == 10:30 at Kalpa: 1 in distress, 0 overdue ==

    DISTRESS Amal, trip 1, due at Kalpa by 18:00
      Distress   "engine failed" at 05:15 in square 2,1
                 heard directly; reached Kalpa at 05:15
      Last news  checked in at 10:30 in square 2,1
                 heard directly; reached Kalpa at 10:30
      Search     begin in square 2,1 and work outward
      Area       6 squares, after 0h00m at up to 4 knots
                 rows 1-2: columns 1-3

    == 10:30 at Mutwal: 1 in distress, 0 overdue ==

    DISTRESS Amal, trip 1, due at Kalpa by 18:00
      Last news  "engine failed" at 05:15 in square 2,1
                 carried by Cora; reached Mutwal at 09:46
      Search     begin in square 2,1 and work outward
      Area       128 squares, after 5h15m at up to 4 knots, and more beyond the chart
                 rows 1-8: columns 1-16


    """
  expect_prints(input, printed)
}

test "a runner has to start from a station, and can't be named in a timed line" with scenarios {
  coast = "chart 24 6\nrange boats 1 shore 2\nstation Kalpa 2,1\nbeach Sandspit 18,1\n"
  (lines, mistake) = each(
    ("runner Bike from Sandspit to Kalpa minutes 20", "line 5: there's no station named Sandspit"),
    (
      "runner Bike from Kalpa to Sandspit minutes 20\n10:00 lost Bike until 11:00",
      "line 6: there's no boat or station named Bike",
    ),
  )
  with_tool(() => {
    expect run_command("run", input: "{coast}{lines}\n12:00 bulletin\n")
      == CommandResult { exit_code: 1, stderr: "lastnews: {mistake}\n" }
  })
}

test "a runner brings back a late boat's landing report" with scenarios {
  input = """
    chart 24 6
    range boats 1 shore 2
    station Kalpa 2,1
    beach Sandspit 18,1
    runner Bike from Kalpa to Sandspit minutes 20
    boat Bela from Kalpa speed 4 memory 2
    08:00 Bela leaves for Sandspit by 13:30
    13:00 Bela lands Sandspit
    13:30 bulletin
    13:31 bulletin
    14:10 bulletin
    14:11 bulletin
    """
  printed = """
    == 13:30 at Kalpa: no boat is known to be overdue ==

    == 13:31 at Kalpa: 0 in distress, 1 overdue ==

    OVERDUE Bela, trip 1, due at Sandspit by 13:30, 0h01m late
      Last news  checked in at 08:37 in square 4,1
                 heard directly; reached Kalpa at 08:37
      Search     begin in square 4,1 and work toward Sandspit (18,1)
      Area       144 squares, after 4h54m at up to 4 knots, and more beyond the chart
                 rows 1-6: columns 1-24

    RUNNER Bike left Kalpa for Sandspit at 13:31, back at 14:11

    == 14:10 at Kalpa: 0 in distress, 1 overdue ==

    OVERDUE Bela, trip 1, due at Sandspit by 13:30, 0h40m late
      Last news  checked in at 08:37 in square 4,1
                 heard directly; reached Kalpa at 08:37
      Search     begin in square 4,1 and work toward Sandspit (18,1)
      Area       144 squares, after 5h33m at up to 4 knots, and more beyond the chart
                 rows 1-6: columns 1-24

    RUNNER Bike left Kalpa for Sandspit at 13:31, back at 14:11

    == 14:11 at Kalpa: no boat is known to be overdue ==


    """
  expect_prints(input, printed)
}

test "a runner who just misses a boat says so, and goes again" with scenarios {
  input = """
    chart 24 6
    range boats 1 shore 2
    station Kalpa 2,1
    beach Sandspit 18,1
    runner Bike from Kalpa to Sandspit minutes 20
    boat Amal from Kalpa speed 4 memory 2
    boat Bela from Kalpa speed 4 opts out
    # Amal lands one minute after the first visit. Bela takes no part.
    08:00 Amal leaves for Sandspit by 13:30
    13:52 Amal lands Sandspit
    08:00 Bela leaves for Kalpa by 12:00
    09:00 Bela at 3,4
    14:11 bulletin
    14:51 bulletin
    """
  printed = """
    == 14:11 at Kalpa: 0 in distress, 1 overdue ==

    OVERDUE Amal, trip 1, due at Sandspit by 13:30, 0h41m late
      Last news  checked in at 08:44 in square 4,1
                 heard directly; reached Kalpa at 08:44
      Asked      not ashore at Sandspit at 13:51
      Search     begin in square 4,1 and work toward Sandspit (18,1)
      Area       144 squares, after 5h27m at up to 4 knots, and more beyond the chart
      Truth      ashore in square 18,1, inside the area
                 rows 1-6: columns 1-24

    RUNNER Bike left Kalpa for Sandspit at 14:11, back at 14:51

    UNLISTED Bela is late in square 3,4

    == 14:51 at Kalpa: no boat is known to be overdue ==

    UNLISTED Bela is late in square 3,4


    """
  expect_prints(input, printed, command: "run --rows --truth")
}

test "a runner brings back a distress note from a boat whose radio is dead" with scenarios {
  input = """
    chart 24 6
    range boats 1 shore 2
    station Kalpa 2,1
    beach Sandspit 18,1
    runner Bike from Kalpa to Sandspit minutes 20
    boat Amal from Sandspit speed 1 memory 2
    boat Cora from Kalpa speed 6 memory 2
    # Cora lands in the minute of the visit, with Amal's note and a dead radio.
    08:00 Amal leaves for Sandspit by 18:00
    11:00 Amal at 18,4
    11:00 Amal distress engine failed
    09:00 Cora leaves for Sandspit by 12:30
    12:00 Cora at 18,4
    12:51 Cora lands Sandspit
    12:30 lost Cora until 20:00
    13:11 bulletin
    """
  printed = """
    == 13:11 at Kalpa: 1 in distress, 0 overdue ==

    DISTRESS Amal, trip 1, due at Sandspit by 18:00
      Distress   "engine failed" at 11:00 in square 18,4
                 carried by Cora, then Bike; reached Kalpa at 13:11
      Last news  checked in at 12:17 in square 18,4
                 carried by Cora, then Bike; reached Kalpa at 13:11
      Asked      not ashore at Sandspit at 12:51
      Search     begin in square 18,4 and work outward
      Area       9 squares, after 0h54m at up to 1 knot
                 rows 3-5: columns 17-19

    RUNNER Bike left Kalpa for Sandspit at 13:11, back at 13:51


    """
  expect_prints(input, printed)
}

test "a station that was cut off hears of a visit when its link is mended" with scenarios {
  input = """
    chart 24 6
    range boats 1 shore 2
    station Kalpa 2,1
    beach Sandspit 18,1
    station Mutwal 10,1
    runner Bike from Kalpa to Sandspit minutes 20
    boat Amal from Kalpa speed 3 memory 2
    # Mutwal hears of the visit only when its link is mended.
    08:00 Amal leaves for Sandspit by 13:30
    09:30 Amal at 4,5
    13:00 lost Kalpa Mutwal until 14:30
    14:20 bulletin
    14:30 bulletin
    """
  printed = """
    == 14:20 at Kalpa: 0 in distress, 1 overdue ==

    OVERDUE Amal, trip 1, due at Sandspit by 13:30, 0h50m late
      Last news  checked in at 08:40 in square 3,3
                 heard directly; reached Kalpa at 08:40
      Asked      not ashore at Sandspit at 13:51
      Search     begin in square 3,3 and work toward Sandspit (18,1)
      Area       123 squares, after 5h40m at up to 3 knots, and more beyond the chart
                 row 1: columns 1-20
                 rows 2-4: columns 1-21
                 rows 5-6: columns 1-20

    RUNNER Bike left Kalpa for Sandspit at 14:11, back at 14:51

    == 14:20 at Mutwal: 0 in distress, 1 overdue ==

    OVERDUE Amal, trip 1, due at Sandspit by 13:30, 0h50m late
      Last news  checked in at 08:40 in square 3,3
                 heard directly; reached Kalpa at 08:40
      Search     begin in square 3,3 and work toward Sandspit (18,1)
      Area       123 squares, after 5h40m at up to 3 knots, and more beyond the chart
                 row 1: columns 1-20
                 rows 2-4: columns 1-21
                 rows 5-6: columns 1-20

    == 14:30 at Kalpa, Mutwal: 0 in distress, 1 overdue ==

    OVERDUE Amal, trip 1, due at Sandspit by 13:30, 1h00m late
      Last news  checked in at 08:40 in square 3,3
                 heard directly; reached Kalpa at 08:40
      Asked      not ashore at Sandspit at 13:51
      Search     begin in square 3,3 and work toward Sandspit (18,1)
      Area       126 squares, after 5h50m at up to 3 knots, and more beyond the chart
                 rows 1-6: columns 1-21

    RUNNER Bike left Kalpa for Sandspit at 14:11, back at 14:51


    """
  expect_prints(input, printed)
}

test "a search begins outward from a landing once a runner has asked there" with scenarios {
  input = """
    chart 24 6
    range boats 1 shore 2
    station Kalpa 2,1
    beach Sandspit 18,1
    runner Bike from Kalpa to Sandspit minutes 20
    boat Bela from Kalpa speed 6 memory 2
    boat Cora from Sandspit speed 6 memory 2
    # Cora brings only Bela's second landing, and Bela has sailed again before the visit.
    04:00 Bela leaves for Sandspit by 13:00
    07:00 Bela lands Sandspit
    07:10 Bela leaves for Sandspit by 13:00
    08:00 Bela lands Sandspit
    12:00 Bela leaves for Sandspit by 20:00
    13:00 Bela at 20,5
    04:00 lost Bela Cora until 08:00
    09:00 Cora leaves for Kalpa by 13:00
    12:00 Cora lands Kalpa
    13:01 bulletin
    13:41 bulletin
    """
  printed = """
    == 13:01 at Kalpa: 0 in distress, 1 overdue ==

    OVERDUE Bela, trip 1, due at Sandspit by 13:00, 0h01m late
      Last news  landed at Sandspit at 08:00 in square 18,1
                 carried by Cora; reached Kalpa at 11:38
      Remark     that was on trip 2, but trip 1 has no landing report
      Search     begin by asking at Sandspit
      Area       144 squares, after 5h01m at up to 6 knots, and more beyond the chart
                 rows 1-6: columns 1-24

    RUNNER Bike left Kalpa for Sandspit at 13:01, back at 13:41

    == 13:41 at Kalpa: 0 in distress, 1 overdue ==

    OVERDUE Bela, trip 1, due at Sandspit by 13:00, 0h41m late
      Last news  landed at Sandspit at 08:00 in square 18,1
                 carried by Cora; reached Kalpa at 11:38
      Remark     that was on trip 2, but trip 1 has no landing report
      Asked      not ashore at Sandspit at 13:21
      Search     begin in square 18,1 and work outward
      Area       144 squares, after 5h41m at up to 6 knots, and more beyond the chart
                 rows 1-6: columns 1-24

    RUNNER Bike left Kalpa for Sandspit at 13:41, back at 14:21


    """
  expect_prints(input, printed)
}

test "a runner brings all of a boat's landings, and finds one at the wrong beach" with scenarios {
  input = """
    chart 24 6
    range boats 1 shore 2
    station Kalpa 2,1
    beach Sandspit 18,1
    beach Palmyra 10,1
    runner Truck from Kalpa to Palmyra minutes 15
    runner Bike from Kalpa to Sandspit minutes 20
    boat Bela from Kalpa speed 6 memory 0
    boat Devi from Kalpa speed 6 memory 0
    boat Esha from Kalpa speed 6 memory 0
    # Bela's two landings both come back. Esha landed at the wrong beach, and is found there
    # once Devi's being late sends Truck.
    04:00 Bela leaves for Sandspit by 12:00
    07:00 Bela lands Sandspit
    08:00 Bela leaves for Sandspit by 12:00
    09:00 Bela lands Sandspit
    08:00 Devi leaves for Palmyra by 13:00
    10:00 Devi lands Palmyra
    07:00 Esha leaves for Sandspit by 12:00
    09:00 Esha lands Palmyra
    13:10 bulletin
    13:31 bulletin
    14:01 bulletin
    """
  printed = """
    == 13:10 at Kalpa: 0 in distress, 2 overdue ==

    OVERDUE Esha, trip 1, due at Sandspit by 12:00, 1h10m late
      Last news  checked in at 07:30 in square 4,1
                 heard directly; reached Kalpa at 07:30
      Asked      not ashore at Sandspit at 12:21
      Search     begin in square 4,1 and work toward Sandspit (18,1)
      Area       144 squares, after 5h40m at up to 6 knots, and more beyond the chart
                 rows 1-6: columns 1-24

    OVERDUE Devi, trip 1, due at Palmyra by 13:00, 0h10m late
      Last news  checked in at 08:30 in square 4,1
                 heard directly; reached Kalpa at 08:30
      Search     begin in square 4,1 and work toward Palmyra (10,1)
      Area       144 squares, after 4h40m at up to 6 knots, and more beyond the chart
                 rows 1-6: columns 1-24

    RUNNER Truck left Kalpa for Palmyra at 13:01, back at 13:31
    RUNNER Bike left Kalpa for Sandspit at 12:41, back at 13:21

    == 13:31 at Kalpa: no boat is known to be overdue ==

    RUNNER Bike left Kalpa for Sandspit at 13:21, back at 14:01

    == 14:01 at Kalpa: no boat is known to be overdue ==


    """
  expect_prints(input, printed)
}

test "a check-in after slowing keeps the area small" with scenarios {
  input = """
    chart 40 40
    range boats 1 shore 3
    station Kalpa 20,1
    boat Amal from Kalpa speed 5 memory 2
    boat Bela from Kalpa speed 10 memory 2
    04:00 Amal leaves for Kalpa by 18:00
    09:00 Amal at 20,24
    09:30 Amal distress engine failed
    09:45 Amal slows to 1
    07:00 Bela leaves for Kalpa by 14:00
    10:00 Bela at 20,24
    13:00 Bela lands Kalpa
    13:00 bulletin
    """
  printed = """
    == 13:00 at Kalpa: 1 in distress, 0 overdue ==

    DISTRESS Amal, trip 1, due at Kalpa by 18:00
      Distress   "engine failed" at 09:30 in square 20,24
                 carried by Bela; reached Kalpa at 12:37
      Last news  checked in at 10:07 in square 20,24
                 carried by Bela; reached Kalpa at 12:37
      Search     begin in square 20,24 and work outward
      Area       49 squares, after 2h53m at up to 1 knot
                 rows 21-27: columns 17-23


    """
  expect_prints(input, printed)
}

test "a distress note written after slowing states the lower speed" with scenarios {
  input = """
    chart 40 40
    range boats 1 shore 3
    station Kalpa 20,1
    boat Amal from Kalpa speed 5 memory 2
    boat Bela from Kalpa speed 10 memory 1
    04:00 Amal leaves for Kalpa by 18:00
    09:00 Amal at 20,24
    09:30 Amal slows to 1
    09:30 Amal distress engine failed
    07:00 Bela leaves for Kalpa by 14:00
    10:00 Bela at 20,24
    13:00 Bela lands Kalpa
    13:00 bulletin
    """
  printed = """
    == 13:00 at Kalpa: 1 in distress, 0 overdue ==

    DISTRESS Amal, trip 1, due at Kalpa by 18:00
      Last news  "engine failed" at 09:30 in square 20,24
                 carried by Bela; reached Kalpa at 12:37
      Search     begin in square 20,24 and work outward
      Area       69 squares, after 3h30m at up to 1 knot
                 row 20: columns 18-22
                 row 21: columns 17-23
                 rows 22-26: columns 16-24
                 row 27: columns 17-23
                 row 28: columns 18-22


    """
  expect_prints(input, printed)
}

test "a distress note written before slowing, in the same minute, doesn't" with scenarios {
  input = """
    chart 40 40
    range boats 1 shore 3
    station Kalpa 20,1
    boat Amal from Kalpa speed 5 memory 2
    boat Bela from Kalpa speed 10 memory 1
    04:00 Amal leaves for Kalpa by 18:00
    09:00 Amal at 20,24
    09:30 Amal distress engine failed
    09:30 Amal slows to 1
    07:00 Bela leaves for Kalpa by 14:00
    10:00 Bela at 20,24
    13:00 Bela lands Kalpa
    13:00 bulletin
    """
  printed = """
    == 13:00 at Kalpa: 1 in distress, 0 overdue ==

    DISTRESS Amal, trip 1, due at Kalpa by 18:00
      Last news  "engine failed" at 09:30 in square 20,24
                 carried by Bela; reached Kalpa at 12:37
      Search     begin in square 20,24 and work outward
      Area       1,089 squares, after 3h30m at up to 5 knots, and more beyond the chart
                 row 6: columns 15-25
                 row 7: columns 12-28
                 row 8: columns 10-30
                 row 9: columns 9-31
                 row 10: columns 8-32
                 row 11: columns 7-33
                 row 12: columns 6-34
                 row 13: columns 5-35
                 rows 14-15: columns 4-36
                 rows 16-18: columns 3-37
                 rows 19-29: columns 2-38
                 rows 30-32: columns 3-37
                 rows 33-34: columns 4-36
                 row 35: columns 5-35
                 row 36: columns 6-34
                 row 37: columns 7-33
                 row 38: columns 8-32
                 row 39: columns 9-31
                 row 40: columns 10-30


    """
  expect_prints(input, printed)
}

test "an all-clear and a revised plan keep the lowest speed" with scenarios {
  input = """
    chart 40 40
    range boats 1 shore 30
    station Kalpa 20,1
    boat Amal from Kalpa speed 5 memory 2
    04:00 Amal leaves for Kalpa by 18:00
    09:00 Amal at 20,24
    09:00 Amal distress mast broken
    09:05 Amal slows to 3
    09:10 Amal slows to 2
    09:20 Amal all-clear
    09:30 Amal plans Kalpa by 11:00
    10:01 lost Amal until 20:00
    11:00 bulletin
    11:30 bulletin
    """
  printed = """
    == 11:00 at Kalpa: no boat is known to be overdue ==

    == 11:30 at Kalpa: 0 in distress, 1 overdue ==

    OVERDUE Amal, trip 1, due at Kalpa by 11:00 (revised), 0h30m late
      Last news  checked in at 10:00 in square 20,24
                 heard directly; reached Kalpa at 10:00
      Search     begin in square 20,24 and work toward Kalpa (20,1)
      Area       61 squares, after 1h30m at up to 2 knots
                 row 20: columns 19-21
                 rows 21-22: columns 17-23
                 rows 23-25: columns 16-24
                 rows 26-27: columns 17-23
                 row 28: columns 19-21


    """
  expect_prints(input, printed)
}

test "a station uses the lower speed only once it has a report that states it" with scenarios {
  input = """
    chart 40 40
    range boats 1 shore 30
    station Kalpa 20,1
    station Mutwal 24,1
    boat Amal from Kalpa speed 5 memory 2
    04:00 Amal leaves for Kalpa by 10:30
    09:00 Amal at 20,24
    10:00 Amal slows to 1
    10:00 lost Amal Mutwal until 20:00
    10:01 lost Amal until 20:00
    09:00 lost Kalpa Mutwal until 11:30
    11:00 bulletin
    12:00 bulletin
    """
  printed = """
    == 11:00 at Kalpa: 0 in distress, 1 overdue ==

    OVERDUE Amal, trip 1, due at Kalpa by 10:30, 0h30m late
      Last news  checked in at 10:00 in square 20,24
                 heard directly; reached Kalpa at 10:00
      Search     begin in square 20,24 and work toward Kalpa (20,1)
      Area       21 squares, after 1h00m at up to 1 knot
                 row 22: columns 19-21
                 rows 23-25: columns 18-22
                 row 26: columns 19-21

    == 11:00 at Mutwal: 0 in distress, 1 overdue ==

    OVERDUE Amal, trip 1, due at Kalpa by 10:30, 0h30m late
      Last news  checked in at 09:59 in square 20,24
                 heard directly; reached Mutwal at 09:59
      Search     begin in square 20,24 and work toward Kalpa (20,1)
      Area       129 squares, after 1h01m at up to 5 knots
                 row 18: columns 19-21
                 row 19: columns 16-24
                 rows 20-22: columns 15-25
                 rows 23-25: columns 14-26
                 rows 26-28: columns 15-25
                 row 29: columns 16-24
                 row 30: columns 19-21

    == 12:00 at Kalpa, Mutwal: 0 in distress, 1 overdue ==

    OVERDUE Amal, trip 1, due at Kalpa by 10:30, 1h30m late
      Last news  checked in at 10:00 in square 20,24
                 heard directly; reached Kalpa at 10:00
      Search     begin in square 20,24 and work toward Kalpa (20,1)
      Area       37 squares, after 2h00m at up to 1 knot
                 row 21: columns 19-21
                 row 22: columns 18-22
                 rows 23-25: columns 17-23
                 row 26: columns 18-22
                 row 27: columns 19-21


    """
  expect_prints(input, printed)
}

test "the next trip begins at the declared speed" with scenarios {
  input = """
    chart 40 40
    range boats 1 shore 30
    station Kalpa 20,1
    boat Amal from Kalpa speed 5 memory 2
    04:00 Amal leaves for Kalpa by 09:00
    04:30 Amal at 20,3
    04:30 Amal slows to 2
    06:00 Amal lands Kalpa
    07:00 Amal leaves for Kalpa by 12:30
    12:00 Amal at 20,24
    12:01 lost Amal until 20:00
    13:00 bulletin
    """
  printed = """
    == 13:00 at Kalpa: 0 in distress, 1 overdue ==

    OVERDUE Amal, trip 2, due at Kalpa by 12:30, 0h30m late
      Last news  checked in at 12:00 in square 20,24
                 heard directly; reached Kalpa at 12:00
      Search     begin in square 20,24 and work toward Kalpa (20,1)
      Area       129 squares, after 1h00m at up to 5 knots
                 row 18: columns 19-21
                 row 19: columns 16-24
                 rows 20-22: columns 15-25
                 rows 23-25: columns 14-26
                 rows 26-28: columns 15-25
                 row 29: columns 16-24
                 row 30: columns 19-21


    """
  expect_prints(input, printed)
}

test "slowing to the same speed, or while ashore, is a mistake" with scenarios {
  coast = """
    chart 40 40
    range boats 1 shore 3
    station Kalpa 20,1
    boat Amal from Kalpa speed 5 memory 2

    """
  twice = "04:00 Amal leaves for Kalpa by 18:00\n05:00 Amal slows to 2\n06:00 Amal slows to 2\n"
  (lines, mistake) = each(
    (twice, "line 7: Amal's stated speed is already 2 knots"),
    ("04:00 Amal slows to 2\n", "line 5: Amal isn't at sea"),
  )
  with_tool(() => {
    expect run_command("run --rows", input: "{coast}{lines}13:00 bulletin\n")
      == CommandResult { exit_code: 1, stderr: "lastnews: {mistake}\n" }
  })
}

// At one knot, Amal could be at Sandspit by 09:00. She lands there unheard, and sails again.
test "a slowed boat is still inside her area on a next trip that nobody has heard of"
    with scenarios {
  input = """
    chart 40 40
    range boats 1 shore 30
    station Kalpa 10,1
    beach Sandspit 20,1
    boat Amal from Kalpa speed 5 memory 2
    04:00 Amal leaves for Sandspit by 08:00
    07:00 Amal at 20,4
    07:00 Amal slows to 1
    07:01 lost Amal until 20:00
    10:00 Amal lands Sandspit
    10:00 Amal leaves for Kalpa by 20:00
    14:00 Amal at 20,21
    09:00 bulletin
    14:00 bulletin
    """
  with_tool(() => {
    printed = run_command("run --rows --truth", input: input).stdout
    expect printed.contains("after 2h00m at up to 1 knot\n")
    expect printed.contains("after 7h00m at up to 5 knots")
    expect printed.contains("at sea in square 20,21, inside the area")
  })
}

test "a landing that's already ashore doesn't shut out the only news of a late boat"
    with scenarios {
  input = """
    chart 30 12
    station Kalpa 1,1
    beach Sandspit 20,1
    boat Amal from Sandspit speed 4 memory 1
    boat Bela from Kalpa speed 4 memory 1
    boat Cora from Kalpa speed 6 memory 1
    01:00 Bela leaves for Kalpa by 07:00
    06:00 Bela lands Kalpa
    05:00 Amal leaves for Sandspit by 12:00
    09:00 Amal at 12,8
    06:30 Cora leaves for Kalpa by 14:00
    09:00 Cora at 12,8
    11:00 Cora at 12,8
    13:30 Cora lands Kalpa
    18:00 bulletin
    """
  printed = """
    == 18:00 at Kalpa: 0 in distress, 1 overdue ==

    OVERDUE Amal, trip 1, due at Sandspit by 12:00, 6h00m late
      Last news  checked in at 11:22 in square 12,8
                 carried by Cora; reached Kalpa at 12:44
      Search     begin in square 12,8 and work toward Sandspit (20,1)
      Area       360 squares, after 6h38m at up to 4 knots, and more beyond the chart
                 rows 1-12: columns 1-30


    """
  expect_prints(input, printed)
}

test "nor does an all-clear that's already ashore" with scenarios {
  input = """
    chart 30 12
    station Kalpa 1,1
    beach Sandspit 20,1
    boat Amal from Sandspit speed 4 memory 1
    boat Bela from Kalpa speed 4 memory 1
    boat Cora from Kalpa speed 6 memory 1
    05:00 Bela leaves for Kalpa by 20:00
    05:30 Bela distress engine failed
    06:00 Bela at 2,2
    06:00 Bela all-clear
    06:10 lost Bela until 23:00
    05:00 Amal leaves for Sandspit by 12:00
    09:00 Amal at 12,8
    06:30 Cora leaves for Kalpa by 14:00
    09:00 Cora at 12,8
    11:00 Cora at 12,8
    13:30 Cora lands Kalpa
    18:00 bulletin
    """
  printed = """
    == 18:00 at Kalpa: 0 in distress, 1 overdue ==

    OVERDUE Amal, trip 1, due at Sandspit by 12:00, 6h00m late
      Last news  checked in at 11:22 in square 12,8
                 carried by Cora; reached Kalpa at 12:44
      Search     begin in square 12,8 and work toward Sandspit (20,1)
      Area       360 squares, after 6h38m at up to 4 knots, and more beyond the chart
                 rows 1-12: columns 1-30


    """
  expect_prints(input, printed)
}

test "a landing that was only heard from a boat keeps its head start" with scenarios {
  input = """
    chart 30 12
    station Kalpa 1,1
    beach Sandspit 20,1
    boat Amal from Sandspit speed 4 memory 1
    boat Bela from Kalpa speed 4 memory 1
    boat Cora from Sandspit speed 6 memory 1
    00:00 Bela leaves for Sandspit by 07:00
    06:00 Bela lands Sandspit
    05:00 Amal leaves for Sandspit by 12:00
    09:00 Amal at 12,8
    06:30 Cora leaves for Kalpa by 14:00
    09:00 Cora at 12,8
    11:00 Cora at 12,8
    13:30 Cora lands Kalpa
    12:00 bulletin
    18:00 bulletin
    """
  printed = """
    == 12:00 at Kalpa: 0 in distress, 1 overdue ==

    OVERDUE Bela, trip 1, due at Sandspit by 07:00, 5h00m late
      Last news  checked in at 01:16 in square 5,1
                 heard directly; reached Kalpa at 01:16
      Search     begin in square 5,1 and work toward Sandspit (20,1)
      Area       360 squares, after 10h44m at up to 4 knots, and more beyond the chart
                 rows 1-12: columns 1-30

    == 18:00 at Kalpa: no boat is known to be overdue ==


    """
  expect_prints(input, printed)
}

// So Amal, who is six hours late, isn't listed. README.md gives this as a limit.
test "a lost boat's note stands for good, and takes a carrier's room" with scenarios {
  input = """
    chart 30 12
    station Kalpa 1,1
    beach Sandspit 20,1
    boat Amal from Sandspit speed 4 memory 1
    boat Bela from Kalpa speed 4 memory 1
    boat Cora from Kalpa speed 6 memory 1
    05:00 Bela leaves for Kalpa by 12:00
    05:30 Bela at 1,2
    05:30 Bela distress sinking
    06:00 lost Bela until 00:00+99
    05:00+2 Amal leaves for Sandspit by 12:00+2
    09:00+2 Amal at 12,8
    06:30+2 Cora leaves for Kalpa by 14:00+2
    09:00+2 Cora at 12,8
    11:00+2 Cora at 12,8
    13:30+2 Cora lands Kalpa
    18:00+2 bulletin
    """
  printed = """
    == 18:00+2 at Kalpa: 1 in distress, 0 overdue ==

    DISTRESS Bela, trip 1, due at Kalpa by 12:00, 54h00m late
      Distress   "sinking" at 05:30 in square 1,2
                 heard directly; reached Kalpa at 05:30
      Last news  checked in at 05:59 in square 1,2
                 heard directly; reached Kalpa at 05:59
      Search     begin in square 1,2 and work outward
      Area       360 squares, after 60h01m at up to 4 knots, and more beyond the chart
                 rows 1-12: columns 1-30


    """
  expect_prints(input, printed)
}

test "an all-clear is still carried to a cut-off station after a call that closes its trip"
    with scenarios {
  input = """
    chart 30 12
    station Kalpa 1,1
    station Mutwal 20,1
    boat Amal from Mutwal speed 6 memory 3
    boat Cora from Kalpa speed 6 memory 3
    00:00 lost Kalpa Mutwal until 23:00
    05:00 Amal leaves for Kalpa by 12:00
    05:10 Amal distress engine failed
    06:00 Amal at 20,6
    07:00 Amal all-clear
    09:00 Amal at 8,8
    11:00 Amal lands Kalpa
    05:00 Cora leaves for Mutwal by 18:00
    09:00 Cora at 8,8
    11:00 Cora at 8,8
    12:00 Cora at 4,3
    15:00 Cora lands Mutwal
    16:00 bulletin
    """
  printed = """
    == 16:00 at Kalpa: no boat is known to be overdue ==

    == 16:00 at Mutwal: 0 in distress, 1 overdue ==

    OVERDUE Amal, trip 1, due at Kalpa by 12:00, 4h00m late
      Last news  gave the all-clear at 07:00 in square 16,7
                 carried by Cora; reached Mutwal at 14:16
      Search     begin in square 16,7 and work toward Kalpa (1,1)
      Area       360 squares, after 9h00m at up to 6 knots, and more beyond the chart
                 rows 1-12: columns 1-30


    """
  expect_prints(input, printed)
}

test "a boat that knows of a landing still takes that trip's all-clear" with scenarios {
  input = """
    chart 30 12
    station Kalpa 1,1
    station Mutwal 20,1
    beach Sandspit 10,10
    boat Amal from Mutwal speed 6 memory 3
    boat Cora from Kalpa speed 6 memory 3
    boat Devi from Sandspit speed 4 memory 3
    00:00 lost Kalpa Mutwal until 23:00
    00:00 lost Amal Cora until 23:00
    05:00 Amal leaves for Kalpa by 12:00
    05:10 Amal distress engine failed
    06:00 Amal at 20,6
    07:00 Amal all-clear
    09:00 Amal at 10,9
    11:30 Amal lands Kalpa
    12:00 Cora leaves for Mutwal by 20:00
    14:30 Cora at 10,9
    17:00 Cora lands Mutwal
    14:00 bulletin
    18:00 bulletin
    """
  printed = """
    == 14:00 at Kalpa: no boat is known to be overdue ==

    == 14:00 at Mutwal: 1 in distress, 0 overdue ==

    DISTRESS Amal, trip 1, due at Kalpa by 12:00, 2h00m late
      Distress   "engine failed" at 05:10 in square 20,2
                 heard directly; reached Mutwal at 05:10
      Last news  checked in at 05:48 in square 20,5
                 heard directly; reached Mutwal at 05:48
      Search     begin in square 20,5 and work outward
      Area       360 squares, after 8h12m at up to 6 knots, and more beyond the chart
                 rows 1-12: columns 1-30

    == 18:00 at Kalpa: no boat is known to be overdue ==

    == 18:00 at Mutwal: 0 in distress, 1 overdue ==

    OVERDUE Amal, trip 1, due at Kalpa by 12:00, 6h00m late
      Last news  gave the all-clear at 07:00 in square 17,7
                 carried by Devi, then Cora; reached Mutwal at 16:14
      Search     begin in square 17,7 and work toward Kalpa (1,1)
      Area       360 squares, after 11h00m at up to 6 knots, and more beyond the chart
                 rows 1-12: columns 1-30


    """
  expect_prints(input, printed)
}

test "the landing report itself takes the all-clear's place" with scenarios {
  input = """
    chart 30 12
    station Kalpa 1,1
    station Mutwal 20,1
    boat Amal from Mutwal speed 6 memory 1
    boat Cora from Kalpa speed 6 memory 1
    00:00 lost Kalpa Mutwal until 23:00
    05:00 Amal leaves for Kalpa by 12:00
    05:10 Amal distress engine failed
    06:00 Amal at 20,6
    07:00 Amal all-clear
    11:00 Amal lands Kalpa
    12:00 Cora leaves for Mutwal by 18:00
    16:00 Cora lands Mutwal
    12:00 bulletin
    16:00 bulletin
    """
  printed = """
    == 12:00 at Kalpa: no boat is known to be overdue ==

    == 12:00 at Mutwal: 1 in distress, 0 overdue ==

    DISTRESS Amal, trip 1, due at Kalpa by 12:00
      Distress   "engine failed" at 05:10 in square 20,2
                 heard directly; reached Mutwal at 05:10
      Last news  checked in at 05:48 in square 20,5
                 heard directly; reached Mutwal at 05:48
      Search     begin in square 20,5 and work outward
      Area       360 squares, after 6h12m at up to 6 knots, and more beyond the chart
                 rows 1-12: columns 1-30

    == 16:00 at Kalpa, Mutwal: no boat is known to be overdue ==


    """
  expect_prints(input, printed)
}

test "news that's passed along a harbor after idle days has its carriers and its minute"
    with scenarios {
  input = """
    chart 30 12
    station Kalpa 1,1
    beach Palmyra 5,1
    beach Reef 7,1
    beach Sandspit 9,1
    boat Amal from Kalpa speed 4 memory 2
    boat Bela from Reef speed 4 memory 2
    boat Cora from Palmyra speed 4 memory 2
    05:00 Amal leaves for Sandspit by 12:00
    05:01 lost Amal until 03:00+3
    10:00 Amal lands Sandspit
    11:00 Amal leaves for Sandspit by 16:00
    15:00 Amal lands Sandspit
    03:01+3 bulletin
    12:00+7 bulletin
    """
  printed = """
    == 03:01+3 at Kalpa: 0 in distress, 1 overdue ==

    OVERDUE Amal, trip 1, due at Sandspit by 12:00, 63h01m late
      Last news  checked in at 05:00 in square 1,1
                 heard directly; reached Kalpa at 05:00
      Search     begin in square 1,1 and work toward Sandspit (9,1)
      Area       360 squares, after 70h01m at up to 4 knots, and more beyond the chart
                 rows 1-12: columns 1-30

    == 12:00+7 at Kalpa: 0 in distress, 1 overdue ==

    OVERDUE Amal, trip 1, due at Sandspit by 12:00, 168h00m late
      Last news  landed at Sandspit at 15:00 in square 9,1
                 carried by Bela, then Cora; reached Kalpa at 03:02+3
      Remark     that was on trip 2, but trip 1 has no landing report
      Search     begin by asking at Sandspit
      Area       360 squares, after 165h00m at up to 4 knots, and more beyond the chart
                 rows 1-12: columns 1-30


    """
  expect_prints(input, printed)
}
