// The dialogs that correct a reading, and rename or pick a mushroom.
import widgets/dialog { Dialog }
import ../rules/entry { checked_pick, checked_reading, minute_of, moment_of }
import ../rules/mushroom { Mushroom, Pick, Reading, Weight, Width }
import ../rules/patch { Change }
import ../rules/refusal { Refusal }
import ../state/choice
import ../state/decision { Decision }
import ../state/notices
import ../wall_clock
import ../words

pub type Job = correct(Reading) | rename | pick

// What the grower saw as a dialog opened. Another tab can change any of it before she saves.
data Opening { job: Job, mushroom: Mushroom, deciding: Decision }

var opening: Opening? = none
var problem = ""

pub fn open(job: Job, mushroom: Mushroom) {
  @opening = Opening { job, mushroom, deciding: decision.begin() }
  @problem = ""
}

fn close() { @opening = none }

// Once the mushroom has gone, a new one may get both its name and its tag. So this notes the moment
// that it goes, which could no longer be told at Save.
task notice_if_gone {
  restart on choice.mushroom?.tag()

  tag = choice.mushroom?.tag()
  if edit @opening is some(seen) and tag != seen.mushroom.tag() {
    seen.deciding.has_mushroom_gone = true
  }
}

// A refusal leaves the dialog open, with its typing.
fn attempt(save: fn() fails Refusal) {
  save() catch refusal { show_refusal(refusal) }
}

fn show_refusal(refusal: Refusal) { @problem = notices.advice(refusal) }

fn apply_and_close(change: Change) {
  seen = @opening else panic("only an open dialog has a Save")
  seen.deciding.carry_out(change)
  close()
}

// A dialog outlasts its mushroom's list of readings, so that it can say why it won't save.
pub view Dialogs() {
  Opening { job, mushroom, .. } = @opening else return

  match job {
    :correct(wrong) => <CorrectDialog name={mushroom.name} wrong={wrong}/>
    :rename => <RenameDialog name={mushroom.name}/>
    :pick => <PickDialog name={mushroom.name} earlier={mushroom.pick}/>
  }
}

view CorrectDialog(name: Str, wrong: Reading) {
  var width: Width? = wrong.width
  var when: Moment? = moment_of(wrong.minute)

  fn save() {
    moment = @when else return
    right = checked_reading(@width, minute_of(moment), wall_clock.this_minute())
    apply_and_close(:correct(name, wrong, right))
  }

  <Frame
    label="Correct a reading"
    heading="Correct a reading of {name}"
    on.save={attempt(() => save())}
  >
    <label>"Width (mm)" <input autofocus inputmode="decimal" value={edit @width}/></label>
    <label>"Measured at" <input required type="datetime-local" value={edit @when}/></label>
  </Frame>
}

view RenameDialog(name: Str) {
  var new_name: Text = name

  fn save() {
    apply_and_close(:rename(name, @new_name))
    choice.choose(@new_name.trim())
  }

  <Frame label="Rename a mushroom" heading="Rename {name}" on.save={attempt(() => save())}>
    <label>"New name" <input autofocus value={edit @new_name}/></label>
  </Frame>
}

// This picks a mushroom, or corrects the pick that it has.
view PickDialog(name: Str, earlier: Pick?) {
  var weight: Weight? = earlier?.weight
  var when: Moment? = earlier.map(it => moment_of(it.minute))

  fn save() {
    now = wall_clock.this_minute()
    pick = checked_pick(@weight, @when.map(minute_of) else now, now)
    apply_and_close(:pick(name, earlier, pick))
    notices.announce("Picked {name} on {words.pick(pick)}.")
  }

  heading = if earlier is none { "Pick {name}" } else { "Correct the pick of {name}" }

  <Frame label="Pick a mushroom" heading={heading} on.save={attempt(() => save())}>
    <label>
      "Weight (g), if weighed"
      <input
        autofocus
        inputmode="decimal"
        value={edit @weight}
        on.invalid.prevent={show_refusal(:bad_weight)}
      />
    </label>
    <label>"Picked at, if not now" <input type="datetime-local" value={edit @when}/></label>
  </Frame>
}

view Frame(label: Str, heading: Str, children: view(), on.save) {
  <Dialog aria-label={label} on.close={close()}>
    <form on.submit={on.save()}>
      <h2>{heading}</h2>
      children()
      if not @problem.is_empty() { <p class="danger" role="alert">{@problem}</p> }
      <footer>
        <button type="button" on.click={close()}>"Cancel"</button>
        <button class="primary">"Save"</button>
      </footer>
    </form>
  </Dialog>
}
