// These tests run the real main on a simulated machine.
import tasks
import server/scenarios { CommandResult, run_command, start_command, write_file }

const mixer_log: Str = embed "../example/mixer.csv"
const dispenser_log: Str = embed "../example/dispenser.csv"
const lab_log: Str = embed "../example/lab.csv"
const example_report: Str = embed "../example/report.txt"
const morning_mixer_log: Str = embed "../example/morning/mixer.csv"
const morning_dispenser_log: Str = embed "../example/morning/dispenser.csv"
const morning_lab_log: Str = embed "../example/morning/lab.csv"
const morning_share: Str = embed "../example/morning/share.txt"

fn with_example(scene: fn()) {
  files: List<(Str, Str)> = [("m", mixer_log), ("d", dispenser_log), ("l", lab_log)]
  scenarios.run(main, autostart: false, files: files.map(x => (x.0, x.1.bytes)), scene)
}

test "the example's report" with scenarios {
  with_example(() => {
    expect run_command("m d l") == CommandResult { stdout: example_report }
  })
}

test "--next says so if no batch is waiting, after the report's CHECK lines" with scenarios {
  with_example(() => {
    expect run_command("--next m d l") == CommandResult { stdout: "No batch is in a mixer.\n" }

    named = report_with_typo("-9.49", "-4.49")
      .lines()
      .filter(line => line.starts_with("CHECK"))
      .join("\n")
    expect run_command("--next m d l")
      == CommandResult { stdout: "{named}\nNo batch is in a mixer.\n" }
  })
}

test "--next refuses what the report refuses, with the same exit codes" with scenarios {
  with_example(() => {
    write_file("d", dispenser_log + "2027-01-04T11:50:00+01:00,A-999,white,10\n")
    expect run_command("--next m d l") == CommandResult {
      exit_code: 1,
      stderr: "shade: dispenser log, line 17: the mixer log never loads batch A-999\n",
    }

    for files in ["m d l", "m l d", "m d x", "m d"] {
      expect run_command("--next {files}") == run_command(files)
    }
  })
}

fn with_morning(scene: fn()) {
  with_example(() => {
    write_file("m", morning_mixer_log)
    write_file("d", morning_dispenser_log)
    write_file("l", morning_lab_log)
    scene()
  })
}

test "--share may come anywhere, and changes nothing if it's 100" with scenarios {
  with_morning(() => {
    for line in ["--next --share 80 m d l", "m d l --share 80 --next", "--share=80 --next m d l"] {
      expect run_command(line) == CommandResult { stdout: morning_share }
    }

    expect run_command("--next --share 100 m d l") == run_command("--next m d l")
    expect run_command("--next --share 50 m d l").stdout.lines()[0]
      == "A-103 in M1: add 60.6 g of black, for a predicted ΔE 0.97 (50% of the mix)"
  })
}

test "--share is refused by name without --next, or without a whole number from 50 to 100"
    with scenarios {
  with_morning(() => {
    refusals: List<(Str, Str)> = [
      ("--next --share 49 m d l", "--share: has to be a whole number from 50 to 100"),
      ("--next --share 101 m d l", "--share: has to be a whole number from 50 to 100"),
      ("--next --share -80 m d l", "--share: has to be a whole number from 50 to 100"),
      ("--next --share 80.5 m d l", "--share has to be an integer"),
      ("--next --share 80% m d l", "--share has to be an integer"),
      ("--next --share m d l", "--share needs a value after it: PERCENT"),
      ("--next m d l --share", "--share needs a value after it: PERCENT"),
      ("--share 80 m d l", "--share only goes with --next"),
      ("--share 100 m d l", "--share only goes with --next"),
    ]

    for (line, message) in refusals {
      expect run_command(line)
        == CommandResult { exit_code: 2, stderr: "shade: {message} (see --help)\n" }
    }

    // Here it's really a log that's missing.
    expect run_command("--next --share 80 m d") == run_command("m d")
  })
}

fn report_with_typo(right: Str, wrong: Str) -> Text {
  write_file("l", lab_log.replace(right, wrong))
  outcome = run_command("m d l")
  expect outcome.exit_code == 0
  outcome.stdout
}

test "a typo that hides every loss is named, and still counts in full" with scenarios {
  with_example(() => {
    text = report_with_typo("78.37", "87.37")
    expect text.count("lost in the scatter") == 4
    expect text.lines()[6..9] == [
      "A lesson is typically ΔE 5.52 from what these effects predict.",
      "CHECK: batch A-101's 07:15 sample read (87.37, -4.48, -13.04), but (78.40, -4.53, -13.01) would fit best",
      "",
    ]

    expect text.lines().last_items(2) == [
      "0.00 h lost to avoidable rounds",
      "Rounds not fully judged: 13, so more hours may have been lost",
    ]
  })
}

test "a typo is named with the readings that would explain as much" with scenarios {
  with_example(() => {
    text = report_with_typo("-9.49", "-4.49")
    expect text.lines()[6..11] == [
      "A lesson is typically ΔE 1.57 from what these effects predict.",
      "CHECK: batch A-101's 06:25 sample read (79.62, -3.63, -10.61), but (79.60, -3.57, -14.62) would fit best",
      "CHECK: batch A-104's 10:25 sample read (81.52, -2.43, -6.47), but (81.54, -2.51, -1.45) would fit best",
      "CHECK: batch A-104's 12:45 sample read (79.98, -3.57, -4.49), but (79.96, -3.49, -9.51) would fit best",
      "",
    ]

    expect text.lines().last_items(3) == [
      "1.63 h lost to avoidable rounds",
      "  1.63 h mending an overshoot",
      "Rounds not fully judged: 6, so more hours may have been lost",
    ]
  })
}

test "a typo that's within the tolerance isn't named" with scenarios {
  with_example(() => {
    text = report_with_typo("78.37", "78.87")
    expect text.lines()[6..8]
      == ["A lesson is typically ΔE 0.29 from what these effects predict.", ""]
    expect text.cut_text("Summary").1 == example_report.cut_text("Summary").1
  })
}

test "a bad log exits with 1, and a bad command line or a missing file with 2" with scenarios {
  with_example(() => {
    expect run_command("m l d") == CommandResult {
      exit_code: 1,
      stderr: "shade: dispenser log, line 1: there is no column named time\n",
    }

    expect run_command("m d x")
      == CommandResult { exit_code: 2, stderr: "shade: \"x\": no such file or folder\n" }
    expect run_command("m d").exit_code == 2
    expect run_command("--help").stdout.contains("time,batch,colorant,grams")
  })
}

test "a batch that's loaded into a mixer that still holds another is refused" with scenarios {
  with_example(() => {
    write_file("m", mixer_log.replace("A-102,load,M2", "A-102,load,M1"))
    expect run_command("m d l") == CommandResult {
      exit_code: 1,
      stderr: "shade: mixer log, line 4: batch A-102 is loaded while mixer M1 still holds batch A-101\n",
    }
  })
}

const first_unload = "2027-01-04T08:45:00+01:00,A-101,unload,,,,,,,\n"

test "a batch with no unloading holds its mixer until its last shot" with scenarios {
  with_example(() => {
    write_file("m", mixer_log.replace(first_unload, ""))
    write_file("d", dispenser_log + "2027-01-04T09:30:00+01:00,A-101,black,10\n")
    expect run_command("m d l") == CommandResult {
      exit_code: 1,
      stderr: "shade: mixer log, line 6: batch A-103 is loaded while mixer M1 still holds batch A-101\n",
    }
  })
}

test "a load may follow a missing unload, or come at the very moment of one" with scenarios {
  with_example(() => {
    write_file("m", mixer_log.replace(first_unload, "").replace("T09:40", "T10:00"))
    expected = example_report
      .replace("Unloaded 08:45 after 2 h 45 min", "Still in the mixer")
      .replace("Unloaded 09:40 after 3 h 10 min", "Unloaded 10:00 after 3 h 30 min")
    expect run_command("m d l") == CommandResult { stdout: expected }
  })
}

test "a last shot loses its stirring and a pause in it, but not the night" with scenarios {
  with_example(() => {
    write_file(
      "m",
      """
        time,batch,event,mixer,kg,stir_minutes,target_l,target_a,target_b,tolerance
        2027-01-04T16:00:00Z,N-1,load,M1,100,15,50,0,0,1
        2027-01-04T16:00:00Z,N-1,start,,,,,,,
        2027-01-04T17:05:00Z,N-1,stop,,,,,,,
        2027-01-04T17:20:00Z,N-1,start,,,,,,,
        2027-01-04T18:00:00Z,N-1,stop,,,,,,,
        2027-01-05T07:00:00Z,N-1,unload,,,,,,,
        """,
    )

    write_file(
      "d",
      """
        time,batch,colorant,grams
        2027-01-04T16:30:00Z,N-1,black,50
        2027-01-04T17:00:00Z,N-1,black,5
        """,
    )

    write_file(
      "l",
      """
        drawn,measured,batch,l,a,b
        2027-01-04T16:20:00Z,2027-01-04T16:25:00Z,N-1,54.5,0,0
        2027-01-04T16:50:00Z,2027-01-04T16:55:00Z,N-1,50.5,0,0
        """,
    )

    expect run_command("m d l").stdout.cut_text("Summary\n").1 == """
      batch  colorant  rounds  premature  overshot  undoing  avoidable  hours lost
      N-1        55 g       3          0         0        0          1        0.50
      0.50 h lost to avoidable rounds
        0.50 h tinting paint that was already within tolerance

      """
  })
}

test "a last shot loses no time after the unloading" with scenarios {
  with_example(() => {
    write_file(
      "m",
      """
        time,batch,event,mixer,kg,stir_minutes,target_l,target_a,target_b,tolerance
        2027-01-04T16:00:00Z,N-2,load,M1,100,15,50,0,0,1
        2027-01-04T16:00:00Z,N-2,start,,,,,,,
        2027-01-04T17:06:00Z,N-2,unload,,,,,,,
        2027-01-04T17:30:00Z,N-3,load,M1,100,15,50,0,0,1
        2027-01-04T17:30:00Z,N-3,start,,,,,,,
        2027-01-04T18:00:00Z,N-3,unload,,,,,,,
        """,
    )

    write_file(
      "d",
      """
        time,batch,colorant,grams
        2027-01-04T16:30:00Z,N-2,black,50
        2027-01-04T17:00:00Z,N-2,black,5
        2027-01-04T17:35:00Z,N-3,black,20
        """,
    )

    write_file(
      "l",
      """
        drawn,measured,batch,l,a,b
        2027-01-04T16:20:00Z,2027-01-04T16:25:00Z,N-2,54.5,0,0
        2027-01-04T16:50:00Z,2027-01-04T16:55:00Z,N-2,50.5,0,0
        """,
    )

    expect run_command("m d l").stdout.cut_text("Summary\n").1 == """
      batch  colorant  rounds  premature  overshot  undoing  avoidable  hours lost
      N-2        55 g       3          0         0        0          1        0.10
      N-3        20 g       1          0         0        0          0        0.00
      0.10 h lost to avoidable rounds
        0.10 h tinting paint that was already within tolerance
      Rounds not fully judged: 1, so more hours may have been lost

      """
  })
}

test "logs with no rows have nothing to tell" with scenarios {
  with_example(() => {
    for (name, log) in [("m", mixer_log), ("d", dispenser_log), ("l", lab_log)] {
      write_file(name, log.lines()[0])
    }

    expect run_command("m d l") == CommandResult { stdout: "No colorant was dispensed.\n" }
  })
}

test "a reader that goes away ends the tool with 141" with scenarios {
  with_example(() => {
    process = start_command("m d l")
    process.close_output()
    expect process.wait_for_exit(1m) == 141
  })
}

// Changes one byte of one log, or cuts the log short there.
test "a damaged log is reported on or refused, without a panic or a hang" (
  which: u8,
  position: u16,
  new_byte: u8?,
) {
  var texts: List<Text> = [mixer_log, dispenser_log, lab_log]
  edit victim = texts[Int(which) % 3]
  var bytes = copy victim.bytes
  index = Int(position) % bytes.size
  if new_byte is some(byte) { bytes[index] = byte } else { bytes.truncate(index) }
  victim = bytes.utf8_lossy()
  _ = tasks.isolated(limits: tasks.Limits { cpu: :total(1s), memory: 1 << 28 }, () => {
    batches = logs.read_batches(texts[0], texts[1], texts[2]) catch _ { return 0 }
    report.write(batches, effects.learn(batches)).size + instructions.write(batches).size
  })
}
