// Tests of the command: its options, its input and its refusals. The rules at sea are in stories/.
import server/scenarios { CommandResult, run_command }
import ./stories/tool { one_day, with_tool }

const one_day_bulletins: [u8] = embed "../test/one-day.out"

test "the sample scenario prints its bulletins" with scenarios {
  with_tool(() => {
    expect run_command("run one-day.txt --rows")
      == CommandResult { stdout: one_day_bulletins.utf8_lossy() }
  })
}

test "an area is drawn, unless it fills the chart" with scenarios {
  with_tool(() => {
    printed = run_command("run one-day.txt").stdout
    expect printed.count("#X#") == 3 and printed.count("the whole chart is marked") == 1
  })
}

test "a mistake in the scenario exits with 1, and a missing file with 2" with scenarios {
  with_tool(() => {
    expect run_command("run", input: "chart 5 5\nstation Kalpa 6,1\n")
      == CommandResult { exit_code: 1, stderr: "lastnews: line 2: 6,1 is off the chart\n" }
    expect run_command("run", input: "").exit_code == 1
    expect run_command("run x")
      == CommandResult { exit_code: 2, stderr: "lastnews: \"x\": no such file or folder\n" }
  })
}

test "a runner has to start from a station, and can't be named in a timed line" with scenarios {
  coast = "chart 24 6\nrange boats 1 shore 2\nstation Kalpa 2,1\nbeach Sandspit 18,1\n"
  (lines, mistake) = each(
    ("runner Bike from Sandspit to Kalpa minutes 20", "line 5: there's no station named Sandspit"),
    (
      "runner Bike from Kalpa to Sandspit minutes 20\n10:00 lost Bike until 11:00",
      "line 6: there's no boat or station named Bike",
    ),
  )
  with_tool(() => {
    expect run_command("run", input: "{coast}{lines}\n12:00 bulletin\n")
      == CommandResult { exit_code: 1, stderr: "lastnews: {mistake}\n" }
  })
}

test "slowing to the same speed, or while ashore, is a mistake" with scenarios {
  coast = """
    chart 40 40
    range boats 1 shore 3
    station Kalpa 20,1
    boat Amal from Kalpa speed 5 memory 2

    """
  twice = "04:00 Amal leaves for Kalpa by 18:00\n05:00 Amal slows to 2\n06:00 Amal slows to 2\n"
  (lines, mistake) = each(
    (twice, "line 7: Amal's stated speed is already 2 knots"),
    ("04:00 Amal slows to 2\n", "line 5: Amal isn't at sea"),
  )
  with_tool(() => {
    expect run_command("run --rows", input: "{coast}{lines}13:00 bulletin\n")
      == CommandResult { exit_code: 1, stderr: "lastnews: {mistake}\n" }
  })
}

test "what invent prints can be piped to run" with scenarios {
  with_tool(() => {
    outcome = run_command("run", input: run_command("invent --seed 3 --boats 4").stdout)
    expect outcome.exit_code == 0 and outcome.stdout.contains("== 16:00 at Kalpa")
    expect run_command("invent --days 0").exit_code == 2
  })
}

test "bulletins are printed in order of time, and none knows the future" with scenarios {
  input = one_day.utf8_lossy().replace("12:30 bulletin\n", "") + "12:30 bulletin\n"
  with_tool(() => {
    expect run_command("run --rows", input: input)
      == CommandResult { stdout: one_day_bulletins.utf8_lossy() }
  })
}

test "the truth shows a boat that broke its stated speed, and one that opted out" with scenarios {
  input = """
    chart 60 20
    station Kalpa 1,1
    boat Amal from Kalpa speed 2 memory 1
    boat Bela from Kalpa speed 9 opts out
    05:00 Amal leaves for Kalpa by 07:00
    08:00 Amal at 50,1
    05:00 Bela leaves for Kalpa by 17:00
    07:00 Bela at 1,15
    07:30 Bela distress leak
    08:00 bulletin
    """
  with_tool(() => {
    printed = run_command("run --truth", input: input).stdout
    expect printed.contains("  Truth      late in square 50,1, OUTSIDE the area\n")
    expect printed.ends_with("\nUNLISTED Bela is in distress in square 1,15\n\n")
    expect run_command("run one-day.txt --truth").stdout.contains("ashore in square 18,1, inside")
  })
}
