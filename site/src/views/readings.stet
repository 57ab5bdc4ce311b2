// The chosen mushroom's readings and its pick, and the ways to put them right.
import icons { Icon }
import extra/data_table { actions_column, column }
import ../rules/mushroom { Mushroom }
import ../state/changes
import ../state/choice
import ../words
import ./dialogs
import ./icon_button { IconButton }
import ./pager { Pager }
import ./questions
import ./swatch { Swatch }

pub view Readings(mushroom: Mushroom) {
  live columns = [
    column("minute", "When", cell_class: "wrap"),
    column("width", "Width"),
    actions_column("Changes", width: 80),
  ]
  live table = data_table.table(mushroom.readings, it => "{it.minute}", @columns)

  <section id="readings" class="readings" aria-label="Readings" tabindex="-1">
    <header>
      <h2><Swatch tint={mushroom.tint}/>{mushroom.name}</h2>
      <button class="ghost small" on.click={dialogs.open(:rename, mushroom)}>"Rename"</button>
      <button class="ghost small" on.click={remove_if_sure(mushroom)}>"Remove"</button>
    </header>
    <Picking mushroom={mushroom}/>
    <data_table.Table table={@table} label="{mushroom.name}'s readings" cards={false}>
      view cell(reading, field) {
        match field {
          "minute" => "{words.when(reading.minute)}"
          "width" => "{reading.width_text()}"
          else => {
            <IconButton label="Correct" on.click={dialogs.open(:correct(reading), mushroom)}>
              <Icon name={icons.pencil}/>
            </IconButton>
            <IconButton
              label="Erase"
              on.click={changes.apply_or_tell(:erase(mushroom.name, reading))}
            >
              <Icon name={icons.eraser}/>
            </IconButton>
          }
        }
      }
    </data_table.Table>
    <Pager table={@table}/>
  </section>
}

pub fn show_readings(name: Str) {
  choice.choose(name)
  Window.scroll_into_view("readings")
}

view Picking(mushroom: Mushroom) {
  <div class="picking">
    if mushroom.pick is some(pick) { <p>"Picked {words.pick(pick)}"</p> }
    <button on.click={dialogs.open(:pick, mushroom)}>
      <Icon name={if mushroom.pick is none { icons.scissors } else { icons.pencil }}/>
      if mushroom.pick is none { "Pick" } else { "Correct the pick" }
    </button>
    if mushroom.pick is not none {
      <button on.click={changes.apply_or_tell(:pick(mushroom.name, mushroom.pick, none))}>
        "Take it back"
      </button>
    }
  </div>
}

// This is outside the view, which goes if its mushroom does, so that a yes still gets an answer.
action remove_if_sure(seen: Mushroom) {
  skip if running

  await questions.apply_if_sure(:remove(seen))
}
