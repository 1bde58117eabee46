// How the report and the advice write their numbers, times and CHECK lines.
import printf
import time
import ./batches { Batch, Grams }
import ./checks { Check }
import ./color { Color }

pub fn grams_text(grams: Grams) -> Text { "{grams.text().without_trailing_zeros()} g" }

pub fn number_text(number: F64, places: Int = 2) -> Text {
  text = number.to_fixed(places)
  if text.trim_chars(ascii_set("-0.")).is_empty() { text.trim_prefix("-") } else { text }
}

pub fn color_text(color: Color) -> Text {
  "({number_text(color.l)}, {number_text(color.a)}, {number_text(color.b)})"
}

pub fn hours_text(micros: i128) -> Text { number_text(F64(micros) / 1.0e6 / 3600.0) }

pub fn duration_text(duration: Duration) -> Text {
  seconds = duration.seconds()
  var parts = List<Text>()
  if seconds >= 3600 { parts.push("{seconds / 3600} h") }
  if seconds / 60 % 60 > 0 or seconds == 0 { parts.push("{seconds / 60 % 60} min") }
  if seconds % 60 > 0 { parts.push("{seconds % 60} s") }
  parts.join(" ")
}

// A batch's times are all shown with the offset from UTC that it was loaded at.
fn local_text(batch: Batch, at: Moment) -> Text {
  time.Timestamp.of(at).format_with_offset(batch.utc_offset)
}

pub fn date_text(batch: Batch, at: Moment) -> Text { local_text(batch, at).first_bytes(10) }

// Gives the date too, unless it's the day that the batch was loaded.
pub fn time_text(batch: Batch, at: Moment) -> Text {
  date = date_text(batch, at)
  clock = local_text(batch, at).first_bytes(16).last_bytes(5)
  if date == date_text(batch, batch.loaded) { clock } else { "{date} {clock}" }
}

// Stirring can end after the year 9999, which `time_text` would write as an earlier time. The
// calendar repeats every 400 years, or 146,097 days.
pub fn coming_time_text(batch: Batch, at: Moment) -> Text {
  if max(at, at + 1m * batch.utc_offset).ms() <= time.max_millis { return time_text(batch, at) }
  earlier = at - 24h * 146_097
  year = time.date(earlier + 1m * batch.utc_offset).year + 400
  "{year}{local_text(batch, earlier)[4..16].replace("T", " ")}"
}

pub fn check_line(batch: Batch, check: Check) -> Text {
  name = printf.replace_control_chars(batch.name)
  sample = "batch {name}'s {time_text(batch, check.drawn)} sample"
  "CHECK: {sample} read {color_text(check.reading)}, but {color_text(check.best)} would fit best\n"
}

expect [0s, 59s, 15m, 1h, 26h + 61s].map(each => duration_text(each))
  == ["0 min", "59 s", "15 min", "1 h", "26 h 1 min 1 s"]

expect [-0.001, -0.01, 10.0].map(each => number_text(each)) == ["0.00", "-0.01", "10.00"]
expect grams_text(1200) == "1200 g" and grams_text(0.25) == "0.25 g"
