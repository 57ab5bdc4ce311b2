// A canvas has to be painted again whenever the window is resized or zoomed, and after the browser
// restarts its graphics.
import browser

pub var repaints = 0

task count_repaints {
  // This event doesn't bubble, so it's caught on its way down to each canvas.
  document.on_contextrestored(_ => @repaints += 1, capture: true)
  loop {
    await Window.wait_for(["resize"])
    @repaints += 1
  }
}
