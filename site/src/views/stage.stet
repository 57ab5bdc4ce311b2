// The picture of the patch.
import browser
import ../drawing/bed { Bed }
import ../drawing/patch_picture { name_at, paint_patch }
import ../drawing/surface { wipe }
import ../drawing/woods { paint_woods }
import ../state/canvases
import ../state/choice
import ../state/player
import ./transport

pub view Stage() {
  task repaint_woods {
    restart on canvases.repaints

    await next_draw()
    canvas = document.element("canvas#woods")
    paint_woods(wipe(canvas) else return)
  }

  task repaint_patch {
    restart on canvases.repaints, player.scene

    await next_draw()
    canvas = document.element("canvas#patch")
    paint_patch(wipe(canvas) else return, player.scene)
  }

  <div class="stage">
    // With a keyboard, a mushroom is chosen in the form or the table.
    <div role="presentation" class="picture" on.click={choose_at(event)}>
      <canvas id="woods" aria-hidden="true"></canvas>
      <canvas id="patch" role="img" aria-label={player.scene.description()}></canvas>
    </div>
    if player.scene.tracks.is_empty() {
      <div class="bare">
        <h2>"Nothing has come up yet"</h2>
        <p>
          "Name a mushroom and record the width of its cap. With four readings, it gets a curve."
        </p>
      </div>
    } else {
      <div class="overlay">
        <p class="clock">{transport.clock_text()}</p>
        <label class="one-age">
          <input
            type="checkbox"
            role="switch"
            checked={player.is_aligned}
            on.change={player.set_aligned(checked)}
          />
          "All one age"
        </label>
      </div>
    }
  </div>
}

fn choose_at(click: PointerEvent) {
  bed = Bed { count: player.scene.tracks.size, width: click.width, height: click.height }
  choice.choose(name_at(bed, player.scene, click.x, click.y) else return)
}
