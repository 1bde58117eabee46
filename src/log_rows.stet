// The rows of the three CSV logs, and the checks that need only one row.
import csv
import time
import ./batches { Grams, Kilograms }

pub type LogKind = mixer | dispenser | lab

pub data BadLog { log: LogKind, line: Int, message: Text }

// The ranges are far beyond any real plant's. They keep sums and squares from overflowing.
type Name = Text where not it.is_empty(), "can't be blank"
type Coordinate = F64 where -1.0e6 <= it <= 1.0e6, "must be from -1000000 to 1000000"
type Tolerance = F64 where 1.0e-6 <= it <= 1.0e6, "must be from 0.000001 to 1000000"
type PaintWeight = Kilograms where it > 0, "must be above 0"
type ShotWeight = Grams where it >= 0, "can't be negative"
type Minutes = F64 where 0.0 <= it <= 1.0e6, "must be from 0 to 1000000"

pub type Event = load | start | stop | unload

// The fields after `event` are the batch's ticket, which only a `load` row has.
pub data MixerRow {
  time: Text,
  batch: Name,
  event: Event,
  mixer: Text?,
  kg: PaintWeight?,
  stir_minutes: Minutes?,
  target_l: Coordinate?,
  target_a: Coordinate?,
  target_b: Coordinate?,
  tolerance: Tolerance?,
}

pub data DispenserRow { time: Text, batch: Name, colorant: Name, grams: ShotWeight }

pub data LabRow {
  drawn: Text,
  measured: Text,
  batch: Name,
  l: Coordinate,
  a: Coordinate,
  b: Coordinate,
}

pub MixerRow is csv.Csv
pub DispenserRow is csv.Csv
pub LabRow is csv.Csv

// Where a row is, so that a later check can point to it.
pub data Place { log: LogKind, line: Int }

pub fn Place.problem(self, message: Str) -> BadLog { BadLog { log: @log, line: @line, message } }

pub fn read<T: csv.Csv + Owned>(log: LogKind, text: Str) -> List<(Place, T)> {
  var rows = List<(Place, T)>()
  {
    var reader = csv.named_reader(text, ',')
    reader.rename_columns(name => name.trim().lower_ascii())
    for column in csv.column_names<T>() {
      if not reader.names.has(column) {
        fail BadLog { log, line: reader.line, message: "there is no column named {column}" }
      }
    }

    while reader.next() {
      row = reader.decode<T>(csv.RecordOptions { trim_cells: true })
      rows.push((Place { log, line: reader.line }, row))
    }
  } catch e {
    fail match e {
      BadLog(problem) => problem
      csv.ParseError(problem) => BadLog {
        log,
        line: problem.line,
        message: "{problem.kind.message()}",
      }
      csv.RecordError(problem) => BadLog {
        log,
        line: problem.line,
        message: "{problem.column}: {problem.message}",
      }
    }
  }

  rows
}

// A time has to give its offset from UTC, or a change of the clocks could reorder a batch's story.
pub fn parse_time(cell: Str) -> (Moment, time.Offset)? {
  (timestamp, offset) = time.Timestamp.parse_zoned(cell) catch _ { return none }
  (timestamp.moment(), offset)
}

pub fn Place.zoned_time(self, column: Str, cell: Str) -> (Moment, time.Offset) {
  parse_time(cell) else fail @problem("{column}: expected a time such as 2027-01-04T08:30:00+01:00")
}

pub fn Place.moment(self, column: Str, cell: Str) -> Moment { @zoned_time(column, cell).0 }
