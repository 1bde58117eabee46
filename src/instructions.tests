import ./log_book { LogBook }

test "names, times and the order of the batches are as in the stories" {
  var book = LogBook {}
  book.teach("k\u{1b}", "52,0,0")
  book.sample_each([(100, "52,0,0")])
  book.load_and_start("2027-01-04T06:00:00+05:30", "Z\u{1b}", "M\u{7}")
  expect book.advice() == [
    "Z\u{fffd} in M\u{fffd}: sample from 06:10",
    "A in M1: add 25 g of k\u{fffd}, for a predicted ΔE 0.00",
  ]
}

test "stirring that ends after the year 9999 doesn't get an earlier time" {
  var book = LogBook {}
  book.load_and_start("9999-12-31T23:55:00+01:00", "A", "M1")
  book.load_and_start("9999-12-31T22:55:00-01:00", "B", "M2")
  book.load_and_start("9999-12-31T23:55:00Z", "C", "M3")
  book.load_and_start("9999-12-31T23:49:00Z", "D", "M4")
  expect book.advice() == [
    "A in M1: sample from 10000-01-01 00:05",
    "D in M4: sample from 23:59",
    "B in M2: sample from 9999-12-31 23:05",
    "C in M3: sample from 10000-01-01 00:05",
  ]
}
