// Tests of the command: its options, its input and its refusals. The rules at sea are in stories/.
import server/scenarios { CommandResult, run_command }
import ./stories/tool { expect_prints, one_day, with_tool }

const one_day_bulletins: [u8] = embed "../test/one-day.out"

test "the sample scenario prints its bulletins" with scenarios {
  with_tool(() => {
    expect run_command("run one-day.txt --rows")
      == CommandResult { stdout: one_day_bulletins.utf8_lossy() }
  })
}

const readme: [u8] = embed "../README.md"
const late_boat: [u8] = embed "../scenarios/late-boat.txt"

test "README.md's example runs as shown" with scenarios {
  blocks = readme.utf8_lossy().split_text("```\n").map(block => "{block}")
  [_, scenario, _, _, _, bulletin, ..] =
    blocks else panic("it has a scenario, a command and a bulletin")
  expect scenario == late_boat.utf8_lossy()
  expect_prints(scenario, bulletin + "\n", command: "run")
}

test "an area is drawn, unless it fills the chart" with scenarios {
  with_tool(() => {
    printed = run_command("run one-day.txt").stdout
    expect printed.count("#X#") == 3 and printed.count("the whole chart is marked") == 1
  })
}

test "a mistake in the scenario exits with 1, and a missing file with 2" with scenarios {
  with_tool(() => {
    expect run_command("run", input: "chart 5 5\nstation Kalpa 6,1\n")
      == CommandResult { exit_code: 1, stderr: "lastnews: line 2: 6,1 is off the chart\n" }
    expect run_command("run", input: "").exit_code == 1
    expect run_command("run x")
      == CommandResult { exit_code: 2, stderr: "lastnews: \"x\": no such file or folder\n" }
    missing = run_command("run missing.txt")
    expect missing.exit_code == 2 and missing.stderr.contains("missing.txt")
  })
}

test "a runner has to start from a station, and can't be named in a timed line" with scenarios {
  coast = "chart 24 6\nrange boats 1 shore 2\nstation Kalpa 2,1\nbeach Sandspit 18,1\n"
  (lines, mistake) = each(
    ("runner Bike from Sandspit to Kalpa minutes 20", "line 5: there's no station named Sandspit"),
    (
      "runner Bike from Kalpa to Sandspit minutes 20\n10:00 lost Bike until 11:00",
      "line 6: there's no boat or station named Bike",
    ),
  )
  with_tool(() => {
    expect run_command("run", input: "{coast}{lines}\n12:00 bulletin\n")
      == CommandResult { exit_code: 1, stderr: "lastnews: {mistake}\n" }
  })
}

test "a beach with no station can't lose contact" with scenarios {
  input = """
    chart 9 9
    station Kalpa 1,1
    beach Sandspit 8,1
    06:00 lost Kalpa Sandspit until 07:00
    18:00 bulletin
    """
  stderr = "lastnews: line 4: there's no boat or station named Sandspit\n"
  with_tool(() => {
    expect run_command("run", input: input) == CommandResult { exit_code: 1, stderr }
  })
}

test "slowing to the same speed, or while ashore, is a mistake" with scenarios {
  coast = """
    chart 40 40
    range boats 1 shore 3
    station Kalpa 20,1
    boat Amal from Kalpa speed 5 memory 2

    """
  twice = "04:00 Amal leaves for Kalpa by 18:00\n05:00 Amal slows to 2\n06:00 Amal slows to 2\n"
  (lines, mistake) = each(
    (twice, "line 7: Amal's stated speed is already 2 knots"),
    ("04:00 Amal slows to 2\n", "line 5: Amal isn't at sea"),
  )
  with_tool(() => {
    expect run_command("run --rows", input: "{coast}{lines}13:00 bulletin\n")
      == CommandResult { exit_code: 1, stderr: "lastnews: {mistake}\n" }
  })
}

test "invent prints the scenario for its seed" with scenarios {
  printed = """
    # Invented from seed 7.
    chart 36 16
    station Kalpa 7,1
    beach Sandspit 14,1
    station Mutwal 22,1
    station Palmyra 30,1

    boat Amal from Palmyra speed 4 memory 6
    05:56 Amal leaves for Kalpa by 17:00
    08:18 Amal at 25,9
    11:06 Amal at 23,9
    15:35 Amal lands Kalpa
    05:38+1 Amal leaves for Mutwal by 14:00+1
    07:57+1 Amal at 13,8
    10:15+1 Amal at 11,6
    13:17+1 Amal lands Mutwal

    boat Bela from Kalpa speed 6 memory 2
    03:07 Bela leaves for Kalpa by 12:00
    06:00 Bela at 21,11
    08:16 Bela at 23,13
    11:37 Bela lands Kalpa
    04:03+1 Bela leaves for Palmyra by 13:00+1
    07:40+1 Bela at 25,13
    10:06+1 Bela at 25,11
    10:06+1 Bela plans Palmyra by 12:00+1
    11:58+1 Bela lands Palmyra

    10:59 lost Palmyra until 14:26
    12:00 bulletin
    16:00 bulletin

    12:35+1 lost Amal until 13:26+1
    13:22+1 lost Palmyra until 14:13+1
    12:00+1 bulletin
    16:00+1 bulletin

    """
  expect_prints("", printed, command: "invent --seed 7 --boats 2 --days 2")
}

test "what invent prints can be piped to run" with scenarios {
  with_tool(() => {
    outcome = run_command("run", input: run_command("invent --seed 3 --boats 4").stdout)
    expect outcome.exit_code == 0 and outcome.stdout.contains("== 16:00 at Kalpa")
    expect run_command("invent --days 0").exit_code == 2
  })
}

test "bulletins are printed in order of time, and none knows the future" with scenarios {
  input = one_day.utf8_lossy().replace("12:30 bulletin\n", "") + "12:30 bulletin\n"
  with_tool(() => {
    expect run_command("run --rows", input: input)
      == CommandResult { stdout: one_day_bulletins.utf8_lossy() }
  })
}

test "the truth shows a boat that broke its stated speed, and one that opted out" with scenarios {
  input = """
    chart 60 20
    station Kalpa 1,1
    boat Amal from Kalpa speed 2 memory 1
    boat Bela from Kalpa speed 9 opts out
    05:00 Amal leaves for Kalpa by 07:00
    08:00 Amal at 50,1
    05:00 Bela leaves for Kalpa by 17:00
    07:00 Bela at 1,15
    07:30 Bela distress leak
    08:00 bulletin
    """
  with_tool(() => {
    printed = run_command("run --truth", input: input).stdout
    expect printed.contains("  Truth      late in square 50,1, OUTSIDE the area\n")
    expect printed.ends_with("\nUNLISTED Bela is in distress in square 1,15\n\n")
    expect run_command("run one-day.txt --truth").stdout.contains("ashore in square 18,1, inside")
  })
}
