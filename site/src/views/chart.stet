// The chart of cap widths, and its key.
import browser
import ../drawing/chart_picture { paint_chart }
import ../drawing/surface { wipe }
import ../state/player
import ../state/viewport

pub view Chart() {
  task repaint {
    restart on viewport.resizes, player.scene

    await next_draw()
    paint_chart(wipe(document.element("canvas#chart")) else return, player.scene)
  }

  <canvas id="chart" role="img" aria-label="A chart of each cap's readings and its curve"></canvas>
  <ul class="key" aria-label="Key">
    <li><span class="dot"></span>"A reading"</li>
    <li><span class="line"></span>"Fitted between readings"</li>
    <li><span class="line guess"></span>"A guess beyond them"</li>
    if player.is_aligned and player.scene.shared is not none {
      <li><span class="band"></span>"The curve they share"</li>
    }
  </ul>
}
