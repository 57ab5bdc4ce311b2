// Shows one flush, or all of them.
import ../state/notebook
import ../words

pub view FlushChooser() {
  live place = notebook.flushes.find_where(it => it == notebook.shown_flush)

  <label>
    "Show"
    <select value={@place} on.change={show(value)}>
      <option value="">"All"</option>
      for index, flush in notebook.flushes key index {
        <option value={index}>"Flush {index + 1}: {words.days(flush.first, flush.last)}"</option>
      }
    </select>
  </label>
}

fn show(place: Size?) {
  notebook.show(if place is some(index) { :during(notebook.flushes[index]) } else { :all })
}
