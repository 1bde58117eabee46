// shade [--next [--share PERCENT]] MIXER DISPENSER LAB
import cli
import io
import system
import ./effects
import ./instructions
import ./log_rows { BadLog }
import ./logs
import ./mixes { Share }
import ./report

// Tells the story of each paint batch's tinting, from three CSV logs.
data Options {
  mixer: cli.File,  // time,batch,event,mixer,kg,stir_minutes,target_l,target_a,target_b,tolerance
  dispenser: cli.File,  // time,batch,colorant,grams
  lab: cli.File,  // drawn,measured,batch,l,a,b
  next: Bool,  // say what to do next with each batch in a mixer, in place of the report
  share: Share?,  // with --next, advise 50% to 100% of a first correction, or enough more to pass
}

Options is cli.Cli {
  mixer as "MIXER", dispenser as "DISPENSER", lab as "LAB", share as "--share PERCENT"
}

fn report_on(options: Options) -> Text {
  batches = logs.read_batches(
    io.read_text(options.mixer.path()),
    io.read_text(options.dispenser.path()),
    io.read_text(options.lab.path()),
  )

  if options.next {
    return instructions.write(batches, options.share else mixes.whole)
  }

  report.write(batches, effects.learn(batches))
}

fn complain(exit_code: u8, message: Str) -> u8 {
  io.report(exit_code, "shade: {system.unquoted_line(message)}")
}

// If PERCENT is left out, --share takes a log's name, and cli only says that a log is missing.
fn is_percent_left_out() -> Bool {
  args = Env.args()
  at = args.find_last_where(arg => arg == "--share") else return false
  args.get(at + 1)?.to_int() is none
}

fn main() -> u8 {
  options = cli.read<Options>("shade") catch e {
    if e.reason is :too_few and is_percent_left_out() {
      return cli.report(cli.invalid("shade", "--share needs a value after it: PERCENT"))
    }

    return cli.report(e)
  }

  if options.share is not none and not options.next {
    return cli.report(cli.invalid("shade", "--share only goes with --next"))
  }

  text = report_on(options) catch e {
    return match e {
      BadLog(bad) => complain(1, "{bad.log.name} log, line {bad.line}: {bad.message}")
      io.Error(problem) => complain(2, "{problem}")
    }
  }

  io.with_stdout(add => add(text)) catch e { return complain(3, "the report is incomplete: {e}") }

  0
}
