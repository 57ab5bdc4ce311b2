// The caps that are still to be picked, and when.
import ../rules/entry { moment_of }
import ../rules/ripening { Ripening }
import ../state/caps
import ../wall_clock
import ../words
import ./readings { show_readings }
import ./swatch { Swatch }

pub view ToPick() {
  var now = wall_clock.this_minute()

  task keep_time {
    loop {
      await sleep(moment_of(wall_clock.this_minute() + 1) - Clock.now())
      @now = wall_clock.this_minute()
    }
  }

  <section class="to-pick" aria-label="To pick">
    <h2>"To pick"</h2>
    if caps.to_pick.is_empty() {
      <p class="hint">
        "Nothing for now. Until it's picked, a cap is listed if it has a curve. One with under four readings is listed too, once two caps in the patch have been caught opening."
      </p>
    } else {
      <ul>
        for cap in caps.to_pick key cap.name {
          <li>
            <button class="plain" on.click={show_readings(cap.name)}>
              <span class="name"><Swatch tint={cap.tint}/>"{cap.name} "</span>
              <span class="muted">"{ready_time(cap)} "</span>
              if cap.ready_at <= @now { <span class="badge success">"ready"</span> }
            </button>
          </li>
        }
      </ul>
    }
  </section>
}

fn ready_time(cap: Ripening) -> Text {
  when = words.when(cap.ready_at)
  if cap.certainty == :rough {
    "roughly {when}"
  } else {
    words.hedged(when, cap.certainty == :guessed)
  }
}
