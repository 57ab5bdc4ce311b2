// A patch as a CSV file, with a row for each reading.
import csv
import time
import ./entry { checked_pick, checked_reading, minute_of, moment_of }
import ./mushroom { Grams, Millimeters, Pick, Weight, Width }
import ./patch { Patch, Row }
import ./refusal { Refusal }

const headings: List<Text> = ["mushroom", "time", "width_mm"]

// An import can do without these.
const pick_headings: List<Text> = ["picked", "weight_g"]

// Times are written in UTC, so that a file means the same wherever it's opened.
pub fn write_sheet(source: Patch) -> Text {
  var sheet = csv.Writer.for_people(',')
  sheet.write_row(headings + pick_headings)
  for measured in source.mushrooms {
    for reading in measured.readings {
      pick = if reading == measured.last() { measured.pick } else { none }
      sheet.write_row([
        measured.name,
        time.format(moment_of(reading.minute)),
        "{reading.width}",
        pick.map(it => time.format(moment_of(it.minute))) else "",
        (pick?.weight).map(it => "{it}") else "",
      ])
    }
  }

  // The mark at the start tells Excel that the names are in UTF-8.
  "\u{feff}{sheet.take_text()}"
}

spec fn has_happened(row: Row, now: Int) -> Bool {
  row.reading.minute <= now and (row.pick?.minute else now) <= now
}

// `from_local` places a time that has no zone, which it's given as if it were in UTC.
pub fn read_sheet(text: Str, now: Int, from_local: fn(Int) -> Int) -> List<Row> {
  claim if succeeds {
    every row in result { has_happened(row, now) }
  }

  claim succeeds or fails :on_line(_, _)

  var rows = List<Row>()
  {
    var reader = csv.named_reader(text, csv.guess_separator(text))
    reader.rename_columns(name => name.trim().lower_ascii())
    if not headings.all(heading => reader.names.has(heading)) {
      fail Refusal.on_line(1, :wrong_columns)
    }

    while reader.next() {
      if reader.row.all(it => it.is_blank()) { continue }
      row = read_row(reader, now, from_local) catch reason {
        fail Refusal.on_line(reader.line, reason)
      }

      rows.push(row)
    }
  } catch csv.ParseError(error) {
    fail Refusal.on_line(error.line, :unreadable_row)
  }

  rows
}

fn read_row(reader: csv.Reader, now: Int, from_local: fn(Int) -> Int) -> Row {
  claim if succeeds { has_happened(result, now) }

  name = csv.unescape_formula(cell(reader, "mushroom"))
  minute = read_minute(cell(reader, "time"), from_local) else fail Refusal.unreadable_time
  width = read_width(cell(reader, "width_mm")) else fail Refusal.unreadable_width
  reading = checked_reading(width, minute, now)
  Row { line: reader.line, name, reading, pick: read_pick(reader, now, from_local) }
}

fn read_pick(reader: csv.Reader, now: Int, from_local: fn(Int) -> Int) -> Pick? {
  when = (reader.get("picked") else "").trim()
  grams = (reader.get("weight_g") else "").trim()
  if when == "" and grams == "" { return none }
  if when == "" { fail Refusal.weight_without_pick }
  minute = read_minute(when, from_local) else fail Refusal.unreadable_pick
  weight = read_weight(grams)
  if weight is none and grams != "" { fail Refusal.bad_weight }
  checked_pick(weight, minute, now)
}

fn cell(reader: csv.Reader, column: Str) -> Text {
  found = reader.get(column) else panic("every row has the header's columns")
  found.trim()
}

fn read_minute(text: Str, from_local: fn(Int) -> Int) -> Int? {
  stamp = with_two_digit_hour(text.replace(" ", "T"))
  if time.parse(stamp) is some(moment) { return minute_of(moment) }
  (day, clock) = stamp.cut('T')
  from_local(minute_of((try time.Date.parse(day)).at(try time.TimeOfDay.parse(try clock))))
}

fn with_two_digit_hour(stamp: Str) -> Text {
  (day, some(clock)) = stamp.cut('T') else return stamp
  if clock.find(':') == 1 { "{day}T0{clock}" } else { stamp }
}

fn read_width(text: Str) -> Width? {
  // Either of these could be a millimeter or a meter.
  if text is "1,000" | "1.000" { return none }
  Width.of(try Millimeters.read(text.replace(",", ".")))
}

fn read_weight(text: Str) -> Weight? {
  number = text.replace(",", ".")
  grams = try Grams.read(number)

  // "2,500" could be two and a half grams, or as many kilos.
  if 1.0 <= grams <= 5.0 and number.cut('.').1?.size == 3 { return none }
  Weight.of(grams)
}
