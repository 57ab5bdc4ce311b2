// The dialogs that correct a reading, and rename or pick a mushroom.
import widgets/dialog { Dialog }
import ../rules/entry { checked_pick, checked_reading, minute_of, moment_of }
import ../rules/mushroom { Pick, Reading, Weight, Width }
import ../state/notebook
import ../words

pub view CorrectDialog(name: Str, wrong: Reading, on.close) {
  var width: Width? = wrong.width
  var when: Moment? = moment_of(wrong.minute)
  var problem = ""

  fn save() {
    moment = @when else return
    right = checked_reading(@width, minute_of(moment), notebook.this_minute())
    notebook.apply(:correct(name, wrong, right))
    on.close()
  }

  <Dialog aria-label="Correct a reading" on.close={on.close()}>
    <form on.submit={save() catch refusal { @problem = words.advice(refusal) }}>
      <h2>"Correct a reading of {name}"</h2>
      <label>"Width (mm)" <input autofocus inputmode="decimal" value={edit @width}/></label>
      <label>"Measured at" <input required type="datetime-local" value={edit @when}/></label>
      <Ending problem={@problem} on.cancel={on.close()}/>
    </form>
  </Dialog>
}

pub view RenameDialog(name: Str, on.close) {
  var new_name: Text = name
  var problem = ""

  fn save() {
    notebook.apply(:rename(name, @new_name))
    notebook.choose(@new_name.trim())
    on.close()
  }

  <Dialog aria-label="Rename a mushroom" on.close={on.close()}>
    <form on.submit={save() catch refusal { @problem = words.advice(refusal) }}>
      <h2>"Rename {name}"</h2>
      <label>"New name" <input autofocus value={edit @new_name}/></label>
      <Ending problem={@problem} on.cancel={on.close()}/>
    </form>
  </Dialog>
}

// This picks a mushroom, or corrects the pick that it has.
pub view PickDialog(name: Str, earlier: Pick?, on.close) {
  var weight: Weight? = earlier?.weight
  var when: Moment? = earlier.map(it => moment_of(it.minute))
  var problem = ""

  fn save() {
    now = notebook.this_minute()
    pick = checked_pick(@weight, @when.map(minute_of) else now, now)
    notebook.apply(:pick(name, pick))
    notebook.announce("Picked {name} on {words.pick(pick)}.")
    on.close()
  }

  <Dialog aria-label="Pick a mushroom" on.close={on.close()}>
    <form on.submit={save() catch refusal { @problem = words.advice(refusal) }}>
      <h2>
        if earlier is none { "Pick {name}" } else { "Correct the pick of {name}" }
      </h2>
      <label>
        "Weight (g), if weighed"
        <input
          autofocus
          inputmode="decimal"
          value={edit @weight}
          on.invalid.prevent={@problem = words.advice(:bad_weight)}
        />
      </label>
      <label>"Picked at, if not now" <input type="datetime-local" value={edit @when}/></label>
      <Ending problem={@problem} on.cancel={on.close()}/>
    </form>
  </Dialog>
}

view Ending(problem: Str, on.cancel) {
  if not problem.is_empty() { <p class="danger" role="alert">{problem}</p> }
  <footer>
    <button type="button" on.click={on.cancel()}>"Cancel"</button>
    <button class="primary">"Save"</button>
  </footer>
}
