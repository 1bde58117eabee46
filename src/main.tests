// These tests run the real main on a simulated machine.
import tasks
import server/scenarios { CommandResult, run_command, start_command, write_file }
import ./log_book { example_dispenser_log, example_lab_log, example_mixer_log }

const example_report: Str = embed "../example/report.txt"
const morning_mixer_log: Str = embed "../example/morning/mixer.csv"
const morning_dispenser_log: Str = embed "../example/morning/dispenser.csv"
const morning_lab_log: Str = embed "../example/morning/lab.csv"
const morning_next: Str = embed "../example/morning/next.txt"
const morning_share: Str = embed "../example/morning/share.txt"

fn with_example(scene: fn()) {
  files: List<(Str, Str)> = [
    ("m", example_mixer_log),
    ("d", example_dispenser_log),
    ("l", example_lab_log),
  ]
  scenarios.run(main, autostart: false, files: files.map(x => (x.0, x.1.bytes)), scene)
}

test "the example's report" with scenarios {
  with_example(() => {
    expect run_command("m d l") == CommandResult { stdout: example_report }
  })
}

test "--next says so if no batch is waiting, after the report's CHECK lines" with scenarios {
  with_example(() => {
    expect run_command("--next m d l") == CommandResult { stdout: "No batch is in a mixer.\n" }

    write_file("l", example_lab_log.replace("-9.49", "-4.49"))
    named = run_command("m d l").stdout.lines().filter(line => line.starts_with("CHECK")).join("\n")
    expect run_command("--next m d l")
      == CommandResult { stdout: "{named}\nNo batch is in a mixer.\n" }
  })
}

test "--next refuses what the report refuses, with the same exit codes" with scenarios {
  with_example(() => {
    write_file("d", example_dispenser_log + "2027-01-04T11:50:00+01:00,A-999,white,10\n")
    expect run_command("--next m d l") == CommandResult {
      exit_code: 1,
      stderr: "shade: dispenser log, line 17: the mixer log never loads batch A-999\n",
    }

    for files in ["m d l", "m l d", "m d x", "m d"] {
      expect run_command("--next {files}") == run_command(files)
    }
  })
}

fn with_morning(scene: fn()) {
  with_example(() => {
    write_file("m", morning_mixer_log)
    write_file("d", morning_dispenser_log)
    write_file("l", morning_lab_log)
    scene()
  })
}

// Reverses the rows and the columns, and adds a column of notes.
fn rearranged(log: Str) -> Text {
  lines = log.lines().map(line => line.split(',').list().reversed().join(","))
  var text = "{lines[0]},note\n"
  for i, row in lines[1..].reversed() {
    text.add("{row},{if i == 1 { `"checked, twice"` } else { "" }}\n")
  }

  text
}

test "the order of the rows and columns, and a column of notes, change no advice" with scenarios {
  with_example(() => {
    write_file("m", rearranged(morning_mixer_log))
    write_file("d", rearranged(morning_dispenser_log))
    write_file("l", rearranged(morning_lab_log))
    expect run_command("--next m d l") == CommandResult { stdout: morning_next }
  })
}

test "a time with no offset from UTC is refused with its line" with scenarios {
  with_morning(() => {
    write_file("d", morning_dispenser_log.replace("07:25:00+01:00", "07:25:00"))
    expect run_command("m d l") == CommandResult {
      exit_code: 1,
      stderr: "shade: dispenser log, line 6: time: expected a time such as 2027-01-04T08:30:00+01:00\n",
    }
  })
}

test "--share may come anywhere, and changes nothing if it's 100" with scenarios {
  with_morning(() => {
    for line in ["--next --share 80 m d l", "m d l --share 80 --next", "--share=80 --next m d l"] {
      expect run_command(line) == CommandResult { stdout: morning_share }
    }

    expect run_command("--next --share 100 m d l") == run_command("--next m d l")
    expect run_command("--next --share 50 m d l").stdout.lines()[0]
      == "A-103 in M1: add 60.6 g of black, for a predicted ΔE 0.97 (50% of the mix)"
  })
}

test "--share is refused by name without --next, or without a whole number from 50 to 100"
    with scenarios {
  with_morning(() => {
    refusals: List<(Str, Str)> = [
      ("--next --share 49 m d l", "--share: has to be a whole number from 50 to 100"),
      ("--next --share 101 m d l", "--share: has to be a whole number from 50 to 100"),
      ("--next --share -80 m d l", "--share: has to be a whole number from 50 to 100"),
      ("--next --share 80.5 m d l", "--share has to be an integer"),
      ("--next --share 80% m d l", "--share has to be an integer"),
      ("--next --share m d l", "--share needs a value after it: PERCENT"),
      ("--next m d l --share", "--share needs a value after it: PERCENT"),
      ("--share 80 m d l", "--share only goes with --next"),
      ("--share 100 m d l", "--share only goes with --next"),
    ]

    for (line, message) in refusals {
      expect run_command(line)
        == CommandResult { exit_code: 2, stderr: "shade: {message} (see --help)\n" }
    }

    // Here it's really a log that's missing.
    expect run_command("--next --share 80 m d") == run_command("m d")
  })
}

test "a bad log exits with 1, and a bad command line or a missing file with 2" with scenarios {
  with_example(() => {
    expect run_command("m l d") == CommandResult {
      exit_code: 1,
      stderr: "shade: dispenser log, line 1: there is no column named time\n",
    }

    expect run_command("m d x")
      == CommandResult { exit_code: 2, stderr: "shade: \"x\": no such file or folder\n" }
    expect run_command("m d").exit_code == 2
    expect run_command("--help").stdout.contains("time,batch,colorant,grams")
  })
}

test "logs with no rows have nothing to tell" with scenarios {
  with_example(() => {
    for (name, log) in [
      ("m", example_mixer_log),
      ("d", example_dispenser_log),
      ("l", example_lab_log),
    ] {
      write_file(name, log.lines()[0])
    }

    expect run_command("m d l") == CommandResult { stdout: "No colorant was dispensed.\n" }
  })
}

test "a reader that goes away ends the tool with 141" with scenarios {
  with_example(() => {
    process = start_command("m d l")
    process.close_output()
    expect process.wait_for_exit(1m) == 141
  })
}

// Changes one byte of one log, or cuts the log short there.
test "a damaged log is reported on or refused, without a panic or a hang" (
  which: u8,
  position: u16,
  new_byte: u8?,
) {
  var texts: List<Text> = [example_mixer_log, example_dispenser_log, example_lab_log]
  edit victim = texts[Int(which) % 3]
  var bytes = copy victim.bytes
  index = Int(position) % bytes.size
  if new_byte is some(byte) { bytes[index] = byte } else { bytes.truncate(index) }
  victim = bytes.utf8_lossy()
  _ = tasks.isolated(limits: tasks.Limits { cpu: :total(1s), memory: 1 << 28 }, () => {
    batches = logs.read_batches(texts[0], texts[1], texts[2]) catch _ { return 0 }
    report.write(batches, effects.learn(batches)).size + instructions.write(batches).size
  })
}
