// The Play button and the slider.
import icons { Icon }
import ../state/caps
import ../state/player
import ../words

pub fn clock_text() -> Text {
  if not player.is_aligned { return words.when(player.playhead) }
  has_curves = caps.growths.any(growth => growth.curve is not none)
  if has_curves { words.age(player.playhead) } else { "No curves to align yet" }
}

pub view Transport() {
  <div class="transport">
    <button
      class="icon"
      aria-label={if player.is_playing { "Pause" } else { "Play" }}
      on.click={player.play_or_pause()}
    >
      <Icon name={if player.is_playing { icons.pause } else { icons.play }}/>
    </button>
    <input
      type="range"
      aria-label="Time"
      aria-valuetext={clock_text()}
      min="0"
      max={player.span.length}
      step={if player.span.length > 24 * 60 { 30 } else { 1 }}
      value={player.playhead - player.span.start}
      on.input={player.seek(F64(value) / F64(player.span.length))}
    />
  </div>
}
