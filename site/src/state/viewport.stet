// A canvas has to be painted again whenever the window is resized or zoomed.
pub var resizes = 0

task count_resizes {
  loop {
    await Window.wait_for(["resize"])
    @resizes += 1
  }
}
