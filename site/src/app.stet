import widgets/toasts { ToastList }
import widgets/tooltips { Tooltips }
import ./state/notebook
import ./views/chart { Chart }
import ./views/findings { Findings }
import ./views/sidebar { Sidebar }
import ./views/stage { Stage }
import ./views/toolbar { Toolbar }
import ./views/transport { Transport }

view Page() {
  <div class="page dark">
    <header class="masthead">
      <hgroup>
        <h1>"Mushrooms of One Age"</h1>
        <p>"Measure the caps as you pass, and see the curve they share."</p>
      </hgroup>
      <Toolbar/>
    </header>
    <main>
      <section class="theater" aria-label="Time-lapse">
        <Stage/>
        if not notebook.growths.is_empty() {
          <Transport/>
          <Chart/>
        }
      </section>
      <Sidebar/>
      if not notebook.growths.is_empty() { <Findings/> }
    </main>
    <ToastList/>
    <Tooltips/>
  </div>
}
