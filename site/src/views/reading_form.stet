// The form that records a reading.
import text_search
import widgets/combobox { Combobox }
import ../rules/entry { checked_reading, minute_of }
import ../rules/mushroom { Reading, Width }
import ../state/changes
import ../state/choice
import ../state/notebook
import ../state/notices
import ../wall_clock
import ../words

pub view ReadingForm() {
  var width: Width? = none
  var when: Moment? = none
  var when_key = 0
  var problem = ""
  var recorded: Reading? = none
  var has_left_sample = false  // Whether that reading took the grower from the sample to her patch.

  live is_new = choice.mushroom is none and not choice.name.is_blank()
  live suggestions = notebook.open.patch.mushrooms.map(it => it.name).filter(name => {
    choice.mushroom is not none or text_search.contains(name, choice.name)
  })

  // The form starts afresh in each patch, unless its own reading has just opened that one.
  task start_afresh {
    restart on notebook.book

    if @has_left_sample and notebook.book == :own { return }
    clear_messages()
    @width = none
    use_now()
  }

  fn clear_messages() { (@problem, @recorded, @has_left_sample) = ("", none, false) }

  fn record() {
    clear_messages()
    typed_in = notebook.book
    now = wall_clock.this_minute()
    {
      reading = checked_reading(@width, @when.map(minute_of) else now, now)
      changes.record(reading)
      (@recorded, @has_left_sample) = (reading, notebook.book != typed_in)
      @width = none
    } catch refusal {
      @problem = notices.advice(refusal)
    }
  }

  // A half-typed time is in the field but not in the var, so only a new field is sure to be blank.
  fn use_now() {
    @when = none
    @when_key += 1
  }

  <form class="reading-form" aria-label="Record a reading" on.submit={record()}>
    <label>
      "Mushroom"
      <Combobox
        id="name"
        placeholder="Choose or name one"
        text={choice.name}
        options={@suggestions}
        no_options="A new mushroom"
        on.input={choice.choose(value)}
        on.pick={choice.choose(value)}
      >
        view row(name) { {name} }
      </Combobox>
    </label>
    <label>"Cap (mm)" <input inputmode="decimal" autocomplete="off" value={edit @width}/></label>
    <label>
      "When, if not now" <input type="datetime-local" key={@when_key} value={edit @when}/>
    </label>
    <button type="button" on.click={use_now()}>"Now"</button>
    <button class="primary whole">
      if @is_new { "Record a new mushroom" } else { "Record" }
    </button>
    <p class="danger whole" role="alert">{@problem}</p>
    <p class="muted whole" role="status">
      if @recorded is some(reading) and choice.mushroom?.readings.has(reading) == true {
        "Recorded {reading.width_text()} on {words.when(reading.minute)}."
        if @has_left_sample { " It went into My patch." }
        {notices.unsaved_warning}
      }
    </p>
  </form>
}
