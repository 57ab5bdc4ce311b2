// The chart of cap widths, and its key.
import browser
import ../drawing/chart_picture { paint_chart }
import ../drawing/plot { Hit, Plot, Point }
import ../drawing/surface { wipe }
import ../state/canvases
import ../state/choice
import ../state/player
import ../words

pub view Chart() {
  var pointer: PointerEvent? = none
  var is_scrubbing = false

  live hovered = if @pointer is some(last) { dot_at(last) } else { none }

  task repaint {
    restart on canvases.repaints, player.scene

    await next_draw()
    paint_chart(wipe(document.element("canvas#chart")) else return, player.scene)
  }

  // A press on a dot chooses its mushroom. Anywhere else, it takes hold of the playhead.
  fn press(event: PointerEvent) {
    if event.button != 0 { return }
    if dot_at(event) is some(hit) { choice.choose(hit.name) } else { @is_scrubbing = true }
    follow(event)
  }

  fn follow(event: PointerEvent) {
    @pointer = event
    if @is_scrubbing { player.seek(plot_under(event).progress_at(event.x)) }
  }

  <div class="chart">
    <canvas
      id="chart"
      role="img"
      aria-label="A chart of each cap's readings and its curve"
      on.pointerdown={press(event)}
      on.pointermove={follow(event)}
      on.pointerup={@is_scrubbing = false}
      on.pointercancel={(@is_scrubbing, @pointer) = (false, none)}
      on.pointerleave={if not event.touch { @pointer = none }}
    ></canvas>
    if @hovered is some(hit) {
      <p class="dot-tip" style.--x="{hit.point.x}px" style.top="{hit.point.y}px">
        <strong>"{hit.name}, {hit.reading.width_text()} "</strong>
        {words.when(hit.reading.minute)}
      </p>
    }
  </div>
  <Key/>
}

fn plot_under(event: PointerEvent) -> Plot { Plot(event.width, event.height, player.scene) }

fn dot_at(event: PointerEvent) -> Hit? {
  plot_under(event).dot_near(player.scene, Point { x: event.x, y: event.y })
}

view Key() {
  <ul class="key" aria-label="Key">
    <li><span class="dot"></span>"A reading"</li>
    <li><span class="line"></span>"Fitted between readings"</li>
    <li><span class="line guess"></span>"A guess beyond them"</li>
    if not player.scene.diamonds().is_empty() {
      <li>
        <span class="diamond"></span>
        <span class="diamond beyond"></span>
        "Ready to pick, within or beyond its readings"
      </li>
    }
    if player.is_aligned and player.scene.shared is not none {
      <li><span class="band"></span>"The curve they share"</li>
    }
  </ul>
}
