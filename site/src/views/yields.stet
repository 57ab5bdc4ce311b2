// What each flush has yielded, and the whole patch.
import fields
import extra/data_table { Query, column }
import ../rules/harvest { Harvest, harvest_of, harvests_by_flush }
import ../rules/mushroom { Mushroom, weight_text }
import ../state/flushes
import ../state/notebook
import ../words

pub data Line { title: Text, days: Text, picked: Text, not_weighed: Int, total: Text }
pub Line is fields.Fields

fn lines(patch: [Mushroom]) -> List<Line> {
  harvests = harvests_by_flush(patch)
  (oldest, _) = harvests.first() else return []
  (latest, _) = harvests[harvests.size - 1]
  each_flush = List.filled_by(harvests.size, place => {
    (flush, given) = harvests[place]
    line("Flush {place + 1}", words.days(flush.first, flush.last), given)
  })

  all_days = words.days(oldest.first, latest.last)
  each_flush + [line("Whole patch", all_days, harvest_of(patch))]
}

fn line(title: Str, days: Str, given: Harvest) -> Line {
  Line {
    title,
    days,
    picked: "{given.picked} of {given.mushrooms} picked",
    not_weighed: given.not_weighed,
    total: given.total.map(weight_text) else "–",
  }
}

pub view Yields() {
  live rows = lines(notebook.open.patch.mushrooms)

  // With no sorting and one page, the whole patch's line is always the last.
  live columns = [
    column("title", "Flush", sortable: false, cell_class: "wrap"),
    column("picked", "Mushrooms", sortable: false),
    column("total", "Total", sortable: false, numeric: true),
  ]
  live table =
    data_table.table(@rows, it => it.title, @columns, Query { page_size: flushes.all.size + 1 })

  <section class="yields stack">
    <h2>"Yield"</h2>
    <data_table.Table table={@table} label="Yield" cards={false}>
      view cell(row, field) {
        match field {
          "title" => {
            "{row.title} "
            <small>{row.days}</small>
          }
          "picked" => {
            "{row.picked} "
            if row.not_weighed > 0 { <small>"{row.not_weighed} not weighed"</small> }
          }
          else => "{row.total}"
        }
      }
    </data_table.Table>
  </section>
}
