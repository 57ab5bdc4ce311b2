// Shows one flush, or all of them.
import ../state/flushes
import ../words

pub view FlushChooser() {
  live place = flushes.all.find_where(it => it == flushes.shown)

  <label>
    "Show"
    <select value={@place} on.change={show(value)}>
      <option value="">"All"</option>
      for index, flush in flushes.all key index {
        <option value={index}>"Flush {index + 1}: {words.days(flush.first, flush.last)}"</option>
      }
    </select>
  </label>
}

fn show(place: Size?) {
  flushes.show(if place is some(index) { :during(flushes.all[index]) } else { :all })
}
