import ./views/sidebar { Sidebar }
import ./views/stage { Stage }

view Page() {
  <div class="page dark">
    <header class="masthead">
      <hgroup>
        <h1>"Mushrooms of One Age"</h1>
        <p>"Measure the caps as you pass, and see the curve they share."</p>
      </hgroup>
    </header>
    <main>
      <section class="theater" aria-label="Time-lapse">
        <Stage/>
      </section>
      <Sidebar/>
    </main>
  </div>
}
