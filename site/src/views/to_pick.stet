// The caps that are still to be picked, and when.
import ../rules/entry { moment_of }
import ../rules/ripening { still_to_pick }
import ../state/notebook
import ../words
import ./findings { Swatch, hedged, show_readings }

pub view ToPick() {
  var now = notebook.this_minute()

  live caps = still_to_pick(notebook.growths)

  task keep_time {
    loop {
      await sleep(moment_of(notebook.this_minute() + 1) - Clock.now())
      @now = notebook.this_minute()
    }
  }

  <section class="to-pick" aria-label="To pick">
    <h2>"To pick"</h2>
    if @caps.is_empty() {
      <p class="hint">"Nothing for now. A cap is listed once it has a curve, until it's picked."</p>
    } else {
      <ul>
        for cap in @caps key cap.name {
          <li>
            <button class="plain" on.click={show_readings(cap.name)}>
              <span class="name"><Swatch tint={cap.tint}/>"{cap.name} "</span>
              <span class="muted">"{hedged(words.when(cap.ready_at), cap.is_guessed)} "</span>
              if cap.ready_at <= @now { <span class="badge success">"ready"</span> }
            </button>
          </li>
        }
      </ul>
    }
  </section>
}
