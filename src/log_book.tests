// The one way to write logs in a test, and to see what the program makes of them.
import time
import ./batches { Batch, Grams, Kilograms }
import ./effects
import ./instructions
import ./logs
import ./mixes { Share }
import ./report

pub const mixer_header =
  "time,batch,event,mixer,kg,stir_minutes,target_l,target_a,target_b,tolerance"

pub const dispenser_header = "time,batch,colorant,grams"
pub const lab_header = "drawn,measured,batch,l,a,b"

// The rows of the three logs, without their headers. A time may be written in full, or as just
// 10:25 or 10:25:30, which is then on `day` at `utc_offset`.
pub data LogBook {
  mixer: List<Text> = [],
  dispenser: List<Text> = [],
  lab: List<Text> = [],
  day: Text = "2027-01-04",
  utc_offset: Text = "+00:00",
}

pub fn LogBook.load(
  edit self,
  at: Str,
  batch: Str,
  mixer: Str,
  kg: Kilograms = 100,
  stir_minutes: Int = 10,
  target: Str = "50,0,0",
  tolerance: F64 = 1.0,
) {
  @mixer.push("{at},{batch},load,{mixer},{kg},{stir_minutes},{target},{tolerance}")
}

pub fn LogBook.event(edit self, at: Str, batch: Str, event: Str) {
  @mixer.push("{at},{batch},{event},,,,,,,")
}

pub fn LogBook.load_and_start(
  edit self,
  at: Str,
  batch: Str,
  mixer: Str,
  kg: Kilograms = 100,
  stir_minutes: Int = 10,
  target: Str = "50,0,0",
  tolerance: F64 = 1.0,
) {
  @load(at, batch, mixer, kg, stir_minutes, target, tolerance)
  @event(at, batch, "start")
}

pub fn LogBook.add(edit self, at: Str, batch: Str, colorant: Str, grams: Grams) {
  @dispenser.push("{at},{batch},{colorant},{grams}")
}

pub fn LogBook.sample(edit self, drawn: Str, measured: Str, batch: Str, color: Str) {
  @lab.push("{drawn},{measured},{batch},{color}")
}

fn LogBook.spelled_out(self, cell: Str) -> Text {
  if cell.get(2) != ':' { return cell }
  "{@day}T{cell}{if cell.size == 5 { ":00" } else { "" }}{@utc_offset}"
}

fn LogBook.log_of(self, header: Str, rows: [Text]) -> Text {
  lines = rows.map(row => "{row.split(',').map(cell => @spelled_out(cell)).join(",")}\n")
  "{header}\n{lines.join("")}"
}

pub fn LogBook.mixer_log(self) -> Text { @log_of(mixer_header, @mixer) }

pub fn LogBook.dispenser_log(self) -> Text { @log_of(dispenser_header, @dispenser) }

pub fn LogBook.lab_log(self) -> Text { @log_of(lab_header, @lab) }

pub fn LogBook.read(self) -> List<Batch> {
  logs.read_batches(@mixer_log(), @dispenser_log(), @lab_log())
}

// Gives the log, the line and the reason, or else "accepted".
pub fn LogBook.refusal(self) -> Text {
  _ = @read() catch e { return "{e.log.name} {e.line}: {e.message}" }
  "accepted"
}

pub fn LogBook.report(self) -> Text {
  all = @read()
  report.write(all, effects.learn(all))
}

// Gives the lines that `--next` prints.
pub fn LogBook.advice(self, share: Share = 100) -> List<Text> {
  instructions.write(@read(), share).lines().map(line => "{line}")
}

// A finished batch, in which 1 g of the colorant in each kg takes (60, 0, 0) to this color.
pub fn LogBook.teach(edit self, colorant: Str, color: Str, suffix: Str = "") {
  batch = "T-{colorant}{suffix}"
  @load_and_start("00:00", batch, "M{batch}", target: color)
  @sample("00:20", "00:25", batch, "60,0,0")
  @add("00:26", batch, colorant, 100)
  @sample("00:40", "00:45", batch, color)
  @event("00:50", batch, "unload")
}

pub fn five_known_colorants() -> LogBook {
  var book = LogBook {}
  book.teach("black", "52,-0.1,-0.3")
  book.teach("white", "60.8,0,0.05")
  book.teach("red", "58,5,1.5")
  book.teach("yellow", "59.6,0.3,4")
  book.teach("blue", "58,-1.5,-4")
  book
}

// Loads batches A, B and so on a minute apart from 01:00, and samples each 20 minutes later.
pub fn LogBook.sample_each(edit self, batches: [(Kilograms, Str)]) {
  for i, (kg, color) in batches {
    batch = "ABCDEF"[i..i + 1]
    @load_and_start("01:0{i}", batch, "M{i + 1}", kg)
    @sample("01:2{i}", "01:3{i}", batch, color)
  }
}

pub const example_mixer_log: Str = embed "../example/mixer.csv"
pub const example_dispenser_log: Str = embed "../example/dispenser.csv"
pub const example_lab_log: Str = embed "../example/lab.csv"

fn rows_of(log: Str) -> List<Text> { log.lines()[1..].map(row => "{row}") }

pub fn example() -> LogBook {
  LogBook {
    mixer: rows_of(example_mixer_log),
    dispenser: rows_of(example_dispenser_log),
    lab: rows_of(example_lab_log),
    utc_offset: "+01:00",
  }
}

// Changes a piece of text in whichever rows have it.
pub fn LogBook.replacing(self, right: Str, wrong: Str) -> LogBook {
  LogBook {
    ..self,
    mixer: @mixer.map(row => row.replace(right, wrong)),
    dispenser: @dispenser.map(row => row.replace(right, wrong)),
    lab: @lab.map(row => row.replace(right, wrong)),
  }
}

// The example's logs, with more batches that are named B, C and so on. Each is 500 kg, is stirred
// from 14:00, and has to come within 1 of (70, 0, 0). Its rows are shots, such as
// "15:00 black,250", and readings, such as "15:20 68,0,0", which are measured ten minutes later.
pub fn example_with(batches: [List<Str>]) -> LogBook {
  var book = example()
  for i, rows in batches {
    batch = "BCDEF"[i..i + 1]
    book.load_and_start("14:00", batch, "M{i + 1}", 500, stir_minutes: 15, target: "70,0,0")
    for row in rows {
      (clock, some(cells)) = row.cut(' ') else panic("a row starts with its time")
      if cells.count(",") == 1 {
        book.dispenser.push("{clock},{batch},{cells}")
      } else {
        drawn = time.parse(book.spelled_out(clock)) else panic("it's a time")
        book.sample(clock, time.format(drawn + 10m), batch, cells)
      }
    }
  }

  book
}
