import uploads { DropZone }
import widgets/dialog { ConfirmDialog }
import widgets/toasts { ToastList }
import widgets/tooltips { Tooltips }
import ./state/files
import ./state/keys
import ./state/notebook
import ./views/chart { Chart }
import ./views/findings { Findings }
import ./views/sidebar { Sidebar }
import ./views/stage { Stage }
import ./views/toolbar { Toolbar }
import ./views/transport { Transport }

view Page() {
  <DropZone
    class="page dark"
    on.keydown={keys.press(event)}
    on.files={for file in value { files.import_sheet(file) }}
  >
    <header class="masthead">
      <hgroup>
        <h1>"Mushrooms of One Age"</h1>
        <p>"Measure the caps as you pass, and see the curve they share."</p>
      </hgroup>
      <Toolbar/>
    </header>
    <main>
      <section class="theater" aria-label="Time-lapse">
        <Stage/>
        if not notebook.growths.is_empty() {
          <Transport/>
          <Chart/>
        }
      </section>
      <Sidebar/>
      if not notebook.growths.is_empty() { <Findings/> }
    </main>
    <ToastList/>
    <Tooltips/>
    <ConfirmDialog/>
  </DropZone>
}
