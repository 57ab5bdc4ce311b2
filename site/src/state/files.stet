// Brings readings and picks in from a file, and sends them out to one.
import browser
import ../rules/patch { Patch }
import ../rules/sheet { read_sheet, write_sheet }
import ../wall_clock
import ./choice
import ./flushes
import ./my_patch
import ./notebook
import ./notices

pub fn export_sheet() {
  name = if notebook.book == :own { "mushrooms.csv" } else { "sample-mushrooms.csv" }
  Files.download(File([write_sheet(notebook.open.patch)], name))
}

pub action import_sheet(file: File) {
  queue if running

  text = await Files.read_text(file)
    else return notices.refuse_import("That isn't a text file in UTF-8.")
  await import_text(text) catch refusal { notices.refuse_import(notices.advice(refusal)) }
}

// A file always goes into the grower's own patch, since the sample isn't saved.
fn import_text(text: Str) {
  rows = read_sheet(text, wall_clock.this_minute(), local => wall_clock.from_local(local))
  notebook.hold_open()
  before = await my_patch.add_rows(rows)
  choice.open(:own)
  flushes.show(:latest)
  readings = count_readings(notebook.open.patch) - count_readings(before)
  picks = count_picks(notebook.open.patch) - count_picks(before)
  added = readings.with_noun("new reading", "new readings")
  and_picks = if picks > 0 { " and {picks.with_noun("new pick", "new picks")}" } else { "" }
  notices.announce("Imported {added}{and_picks}.")
}

fn count_readings(patch: Patch) -> Int { patch.mushrooms.sum(it => it.readings.size) }

fn count_picks(patch: Patch) -> Int { patch.mushrooms.count(it => it.pick is not none) }
