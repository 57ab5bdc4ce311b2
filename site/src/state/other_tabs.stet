// A browser doesn't tell a busy tab what others save. Once the tab is free, it gets their writes
// one at a time, in turn with its own timers and drawing.
var writes_heard = 0

task count_writes {
  loop {
    await Window.wait_for(["storage"])
    @writes_heard += 1
  }
}

// Waits for a moment in which this tab is free, and no more writes come in.
pub fn catch_up() {
  loop {
    (start, heard_before) = (Clock.monotonic(), @writes_heard)

    // The first sleep may be overdue by the time that the tab is free.
    for _ in 0..2 { await sleep(25ms) }

    // A hidden tab draws nothing, and its timers are always late.
    was_free = Clock.monotonic() - start < 150ms or not Window.is_visible()
    if was_free and @writes_heard == heard_before { return }
  }
}
