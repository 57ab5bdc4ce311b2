// The notebook beside the picture.
import widgets/tabs
import ../state/caps
import ../state/choice
import ../state/my_patch
import ../state/notebook { Book }
import ./guide { FirstSteps }
import ./reading_form { ReadingForm }
import ./readings { Readings }
import ./to_pick { ToPick }

pub view Sidebar() {
  <aside class="notebook" aria-label="Notebook">
    <tabs.Tabs
      id="books"
      aria-label="Patches"
      items={Book.all}
      selected={notebook.book}
      on.select={choice.open(value)}
    >
      view label(book) { {book.label} }
    </tabs.Tabs>
    <tabs.Panel id="books" class="stack">
      if notebook.book == :sample {
        <p class="hint">
          "These mushrooms are made up, and changes to them aren't saved. A new name goes into My patch. "
          <button class="link" on.click={start_own()}>"Start my own patch"</button>
        </p>
      } else if my_patch.is_unreadable {
        <p class="alert warning">
          "The patch that this browser saved can't be read. Recording starts a new one."
        </p>
      }
      <ReadingForm/>
      if not caps.growths.is_empty() { <ToPick/> }
      if choice.mushroom is some(mushroom) {
        <Readings key={mushroom.tag()} mushroom={mushroom}/>
      } else {
        <FirstSteps/>
      }
    </tabs.Panel>
  </aside>
}

fn start_own() {
  choice.open(:own)
  Window.focus("name")
}
