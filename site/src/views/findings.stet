// What the curves say: a sentence on the whole patch, and a row for each mushroom.
import fields
import extra/data_table { column }
import ../rules/fit { fewest_readings }
import ../rules/growth { Growth }
import ../rules/shared_curve { count_left_out }
import ../state/caps
import ../words
import ./pager { Pager }
import ./readings { show_readings }
import ./swatch { Swatch }

pub data Finding {
  name: Text,
  tint: Size,
  readings: Size,
  latest: F64,
  full_width: F64?,
  fastest: Int?,
  top_speed: F64?,
  picked: Int?,
  pick_text: Text?,
  is_width_guessed: Bool,
  is_fastest_guessed: Bool,
}

pub Finding is fields.Fields

fn finding(growth: Growth) -> Finding {
  Finding {
    name: growth.mushroom.name,
    tint: growth.mushroom.tint,
    readings: growth.mushroom.readings.size,
    latest: growth.mushroom.last().millimeters(),
    full_width: growth.curve?.full_width,
    fastest: growth.curve?.fastest,
    top_speed: growth.curve?.top_speed(),
    picked: growth.mushroom.pick?.minute,
    pick_text: growth.mushroom.pick.map(it => words.pick(it)),
    is_width_guessed: not growth.has_leveled_off(),
    is_fastest_guessed: growth.is_fastest_guessed(),
  }
}

pub view Findings() {
  live columns = [
    column("name", "Mushroom", cell_class: "wrap"),
    column("readings", "Readings"),
    column("latest", "Latest"),
    column("full_width", "Full width"),
    column("fastest", "Fastest moment"),
    column("top_speed", "Top speed"),
    column("picked", "Picked", cell_class: "wrap"),
  ]
  live table = data_table.table(caps.growths.map(finding), row => row.name, @columns)
  live left_out = count_left_out(caps.growths)

  <section class="findings stack">
    <h2>"The curve they share"</h2>
    <p class="verdict muted">{verdict()}</p>
    if @left_out > 0 { <p class="left-out muted">{why_left_out(@left_out)}</p> }
    if @left_out > 0 or caps.shared is none {
      <p class="hint">
        "To be caught opening, a cap needs a curve, and two readings from a tenth to nine tenths of its full width, no later than its widest."
      </p>
    }
    <data_table.Table table={@table} label="Mushrooms">
      view cell(row, field) {
        if field == "name" {
          <button class="link" on.click={show_readings(row.name)}>
            <Swatch tint={row.tint}/>{row.name}
          </button>
        } else {
          {figure(row, field) else "–"}
        }
      }
    </data_table.Table>
    <Pager table={@table}/>
  </section>
}

fn verdict() -> Text {
  shared = caps.shared
    else return "Once two mushrooms have been caught opening, you can see what they share."
  opening = words.length(shared.typical_cap.opening_minutes().round().to_int_clamped())
  "A typical cap here takes {opening} to open from a tenth of its full width to nine tenths. "
    + "The {shared.readings} readings of {shared.mushrooms} mushrooms miss that one curve by "
    + "{(shared.mean_miss * 100.0).to_fixed(1)}% of a full cap, on average."
}

fn why_left_out(count: Size) -> Text {
  if count == 1 {
    return "1 mushroom was left out, because it wasn't caught opening."
  }

  "{count} mushrooms were left out, because they weren't caught opening."
}

fn figure(row: Finding, field: Str) -> Text? {
  match field {
    "readings" => "{row.readings}"
    "latest" => "{row.latest} mm"
    "full_width" => words.hedged("{(try row.full_width).to_fixed(0)} mm", row.is_width_guessed)
    "top_speed" => words.hedged("{(try row.top_speed).to_fixed(1)} mm/h", row.is_fastest_guessed)
    "picked" => row.pick_text
    else => words.hedged(
      words.when(row.fastest else return why_no_curve(row.readings)),
      row.is_fastest_guessed,
    )
  }
}

fn why_no_curve(readings: Size) -> Text {
  missing = fewest_readings - Int(readings)
  if missing > 0 {
    "needs {missing.with_noun("more reading", "more readings")}"
  } else {
    "hasn't grown"
  }
}
