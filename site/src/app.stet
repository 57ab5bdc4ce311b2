import uploads { DropZone }
import widgets/dialog { ConfirmDialog }
import widgets/toasts { ToastList }
import widgets/tooltips { Tooltips }
import ./rules/entry { checked_pick, checked_reading }
import ./rules/promises
import ./rules/sheet { read_sheet }
import ./state/caps
import ./state/changes
import ./state/files
import ./state/flushes
import ./state/keys
import ./state/my_patch
import ./state/sandbox
import ./views/chart { Chart }
import ./views/dialogs { Dialogs }
import ./views/findings { Findings }
import ./views/flush_chooser { FlushChooser }
import ./views/questions
import ./views/reading_form { ReadingForm }
import ./views/readings { Readings }
import ./views/sidebar { Sidebar }
import ./views/stage { Stage }
import ./views/toolbar { Toolbar }
import ./views/transport { Transport }
import ./views/yields { Yields }

// A patch is only changed by the controls that are there to change it. The switch, the playhead and
// the choice of flush aren't among them.
claim never uses Storage.set except [changes.apply_in, my_patch.replace_unchanged, changes.retrace]
claim never uses sandbox.perform except [changes.apply_in, changes.retrace]
claim never uses changes.apply_in except [ReadingForm, Readings, Dialogs, Toolbar]
claim never uses my_patch.replace_unchanged except [files.import_sheet]
claim never uses changes.retrace except [Toolbar, keys.undo_or_redo]

// A reading that's typed is never kept unchecked, so it can't be in the future.
claim before changes.apply_in(_, change) {
  if change is :record(_, reading) | :correct(_, _, reading) {
    any checked_reading(_, _, _) returned checked { checked == reading }
  }
}

// Nor is a pick.
claim before changes.apply_in(_, change) {
  if change is :pick(_, _, some(pick)) {
    any checked_pick(_, _, _) returned checked { checked == pick }
  }
}

// An import keeps all of the patch that it replaces, and adds just the rows that were read from its
// file, and so checked.
claim before my_patch.replace_unchanged(before, after) {
  any read_sheet(_, _, _) returned rows {
    promises.were_added(before.mushrooms, after.mushrooms, rows)
  }
}

// A busy tab doesn't hear what others save, so a save has to be quick. Of all the changes,
// only a merge can take seconds.
claim before changes.apply_in(_, change) { change is not :merge(_) }

// Remove and Clear only act once the grower has said that she's sure, of those very mushrooms.
claim before changes.apply_in(_, change) {
  change is not :remove(_) | :clear(_) or dialog.confirm returned true
}

claim before changes.apply_in(_, change) {
  if change is :remove(seen) { questions.confirm_removing(seen) returned true }
}

claim before changes.apply_in(_, change) {
  if change is :clear(seen) { questions.confirm_clearing(seen) returned true }
}

view Page() {
  <DropZone
    class="page dark"
    on.keydown={keys.press(event)}
    on.files={for file in value { files.import_sheet(file) }}
  >
    <header class="masthead">
      <hgroup>
        <h1>"Mushrooms of One Age"</h1>
        <p>"Measure the caps as you pass, and see the curve they share."</p>
      </hgroup>
      <Toolbar/>
    </header>
    <main>
      <section class="theater" aria-label="Time-lapse">
        if flushes.all.size >= 2 { <FlushChooser/> }
        <Stage/>
        if not caps.growths.is_empty() {
          <Transport/>
          <Chart/>
        }
      </section>
      <Sidebar/>
      if not caps.growths.is_empty() {
        <Yields/>
        <Findings/>
      }
    </main>
    <Dialogs/>
    <ToastList/>
    <Tooltips/>
    <ConfirmDialog/>
  </DropZone>
}
