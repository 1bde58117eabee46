import ./batches { Sample }
import ./fixtures { add, lab, minute }
import ./log_book { LogBook, mixer_header }

const load = "00:00,B1,load,M1,100,2.5,50,1,-2,0.8"

// The rows are on the day from which `minute` counts.
fn book_of(mixer: [Text] = [load], dispenser: [Text] = [], readings: [Text] = []) -> LogBook {
  LogBook { mixer, dispenser, lab: readings, day: "1970-01-01" }
}

fn read(mixer: [Text] = [load], dispenser: [Text] = [], readings: [Text] = []) -> List<Batch> {
  book_of(mixer, dispenser, readings).read()
}

fn refusal(mixer: [Text] = [load], dispenser: [Text] = [], readings: [Text] = []) -> Text {
  book_of(mixer, dispenser, readings).refusal()
}

test "a load gives the ticket" {
  expect read()[0].ticket == Ticket {
    mixer: "M1",
    paint: 100,
    required_stirring: 150s,
    target: lab(50.0, 1.0, -2.0),
    tolerance: 0.8,
  }
}

test "additions are put in order of time, whatever their offsets, and empty shots are left out" {
  rows: List<Text> = [
    "00:09,B1,red,5",
    "1970-01-01T01:03:00+01:00, B1 , blue , 7",
    "00:04,B1,red,0",
  ]
  expect read(dispenser: rows)[0].additions == [add(3, "blue", 7), add(9, "red", 5)]
}

test "identical rows are separate shots, and each goes into its own batch" {
  loads: List<Text> = ["00:01,A2,load,M2,100,10,50,0,0,1", load]
  rows: List<Text> = ["00:05,B1,red,5", "00:05,A2,red,5", "00:05,B1,red,5", "00:06,A2,blue,0.001"]
  batches = read(loads, rows)
  expect batches.map(batch => batch.name) == ["B1", "A2"]
  expect batches[0].additions == [add(5, "red", 5), add(5, "red", 5)]
  expect batches[1].additions == [add(5, "red", 5), Addition { ..add(6, "blue", 1), grams: 0.001 }]
}

test "columns may be in any order and any case, and others are ignored" {
  dispenser = "Grams,operator, colorant ,batch,time\r\n7,\"Lee, A\",red,B1,1970-01-01T00:03:00Z\r\n"
  batches = read_batches(book_of().mixer_log(), dispenser, "b,a,l,batch,measured,drawn")
  expect batches[0].additions == [add(3, "red", 7)]
}

test "samples are in the order they were drawn, and readings of the same one are averaged" {
  rows: List<Text> = ["00:20,00:25,B1,50,0,0", "00:10,00:50,B1,41,2,0", "00:10,00:30,B1,43,4,0"]
  expect read(readings: rows)[0].samples == [
    Sample { drawn: minute(10), measured: minute(30), color: lab(42.0, 3.0, 0.0), readings: 2 },
    Sample { drawn: minute(20), measured: minute(25), color: lab(50.0, 0.0, 0.0), readings: 1 },
  ]
}

test "times keep their seconds, down to the microsecond" {
  stamp = "1970-01-01T00:05:07.000250Z"
  mixer: List<Text> = [load, "{stamp},B1,start,,,,,,,"]
  batch = read(mixer, ["{stamp},B1,red,1"], ["{stamp},00:09,B1,1,2,3"])[0]
  times = [batch.runs[0].start, batch.additions[0].at, batch.samples[0].drawn]
  expect times.all(at => at == minute(5) + 7s + 250us)
}

test "every reading of a sample counts the same in its mean" {
  rows: List<Text> = [
    "00:10,00:20,B1,1,0,0", "00:10,00:21,B1,1,0,4", "00:10,00:22,B1,1,0,4", "00:10,00:23,B1,9,4,4",
  ]
  expect read(readings: rows)[0].samples[0].color == lab(3.0, 1.0, 3.0)
}

test "rows that tie give the same batches in any order, down to the rounding of a mean" {
  loads: List<Text> = [load, "00:00,A2,load,M2,100,10,50,0,0,1"]
  shots: List<Text> = ["00:05,B1,red,2", "00:05,B1,red,1", "00:05,B1,blue,1"]
  readings: List<Text> = [
    "00:10,00:20,B1,1,1,0.1", "00:10,00:21,B1,1,1,0.2", "00:10,00:22,B1,1,1,0.3",
  ]
  expect read(loads, shots, readings)
    == read(loads.reversed(), shots.reversed(), readings.reversed())
}

test "a load that lacks any part of its ticket is refused" {
  column = each(3..10)
  var cells = load.split(',').list()
  cells[column] = ""
  expect refusal([cells.join(",")])
    == "mixer 2: a load needs {mixer_header.split(',').list()[column]}"
}

test "a mixer can stop and start at the same moment, and unloading stops it" {
  rows: List<Text> = [
    "00:30,B1,unload,,,,,,,",
    "00:10,B1,start,,,,,,,",
    "00:10,B1,stop,,,,,,,",
    "00:01,B1,start,,,,,,,",
    load,
  ]

  expect read(rows)[0].runs
    == [Run { start: minute(1), stop: minute(10) }, Run { start: minute(10), stop: minute(30) }]
}

test "a mixer log that contradicts itself is refused" {
  (start, stop, unload) =
    ("00:05,B1,start,,,,,,,", "00:04,B1,stop,,,,,,,", "00:03,B1,unload,,,,,,,")
  expect refusal([load, load]) == "mixer 3: batch B1 is loaded twice"
  expect refusal([load, unload, unload]) == "mixer 4: batch B1 is unloaded twice"
  expect refusal([load, start, start]) == "mixer 4: the mixer is started when it's already running"
  expect refusal([load, start, stop]) == "mixer 4: the mixer is stopped when it isn't running"
  expect refusal([load, stop]) == "mixer 3: the mixer is stopped when it isn't running"
  expect refusal([load, start, unload]) == "mixer 3: this is after batch B1 was unloaded"
  expect refusal(["00:04,B1,load,M1,100,10,50,0,0,1", unload])
    == "mixer 3: this is before batch B1 was loaded"
  expect refusal(["00:00,B1,load,M1,100,10,50,,0,1"]) == "mixer 2: a load needs target_a"
}

test "a row that has no place in a batch is refused" {
  stay: List<Text> = ["00:10,B1,load,M1,100,10,50,0,0,1", "00:20,B1,unload,,,,,,,"]
  expect refusal(stay, ["00:15,B2,red,1"]) == "dispenser 2: the mixer log never loads batch B2"
  expect refusal(stay, ["00:09,B1,red,1"]) == "dispenser 2: this is before batch B1 was loaded"
  expect refusal(stay, [], ["00:21,00:22,B1,1,2,3"]) == "lab 2: this is after batch B1 was unloaded"
  expect refusal(stay, [], ["00:15,00:14,B1,1,2,3"])
    == "lab 2: the sample is measured before it's drawn"
  expect refusal(stay, ["00:10,B1,red,1"], ["00:20,00:59,B1,1,2,3"]) == "accepted"
}

test "a bad cell is refused with its line and column" {
  expect refusal(dispenser: ["00:01,B1,red,1", "00:01,B1,red,-1"])
    == "dispenser 3: grams: can't be negative"
  expect refusal(dispenser: ["00:01,B1,,1"]) == "dispenser 2: colorant: can't be blank"
  expect refusal(["00:00,B1,load,M1,0,10,50,0,0,1"]) == "mixer 2: kg: must be above 0"
  expect refusal(readings: ["00:01,00:02,B1,1e300,0,0"])
    == "lab 2: l: must be from -1000000 to 1000000"
  expect refusal(readings: ["00:01,00:02,B1,NaN,0,0"]).starts_with("lab 2: l: ")
  expect refusal(dispenser: ["1970-01-01T00:05:00,B1,red,1"])
    == "dispenser 2: time: expected a time such as 2027-01-04T08:30:00+01:00"
  expect refusal(dispenser: ["00:01,B1,red"])
    == "dispenser 2: a row has a different number of cells than the header"
}

test "grams that would overflow are refused" {
  huge = "00:01,B1,red,9000000000000000"
  expect refusal(dispenser: [huge, huge])
    == "dispenser 3: batch B1 has more grams than can be added up"
}

test "a log with the wrong columns is refused, even if it has no rows" {
  expect read_batches(mixer_header, "time,batch,grams\n", "") fails BadLog { log: :dispenser, .. }
  expect read_batches("", "", "") fails BadLog { log: :mixer, .. }
}

test "a missing column is reported at the header's line, even after blank lines" {
  expect read_batches(mixer_header, "\n\ntime,batch,grams\n", "") fails BadLog { line: 3, .. }
}
