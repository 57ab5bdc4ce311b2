// The Play button and the slider.
import icons { Icon }
import ../state/player
import ../words

pub live clock_text = if player.is_aligned {
  words.age(player.playhead)
} else {
  words.when(player.playhead)
}

pub view Transport() {
  <div class="transport">
    <button
      class="icon"
      aria-label={if player.is_playing { "Pause" } else { "Play" }}
      on.click={player.play_or_pause()}
    >
      <Icon name={if player.is_playing { icons.pause } else { icons.play }}/>
    </button>
    <input
      type="range"
      aria-label="Time"
      aria-valuetext={@clock_text}
      min="0"
      max={player.span.length}
      step={if player.span.length > 24 * 60 { 30 } else { 1 }}
      value={player.playhead - player.span.start}
      on.input={player.seek(F64(value) / F64(player.span.length))}
    />
  </div>
}
