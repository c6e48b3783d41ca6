// The controls for the clock. They're kept out of views/, so that package.stet can deny them any
// sight of the viewpoint.
import icons { Icon }
import ./rules/words
import ./state/motion { Speed }

pub view TimeControls() {
  <div class="time">
    <span class="day">"Day {words.moment(motion.ticks)}"</span>
    <button
      class="backward"
      aria-label="Run backward"
      aria-pressed={motion.is_backward}
      on.click={motion.turn_around()}
    >
      <Icon name={icons.rewind}/>
      <span>"Run backward"</span>
    </button>
    <button
      class="icon"
      aria-label={if motion.is_playing { "Pause" } else { "Play" }}
      on.click={motion.play_or_pause()}
    >
      <Icon name={if motion.is_playing { icons.pause } else { icons.play }}/>
    </button>
    <div class="segmented" role="group" aria-label="Speed">
      for speed in Speed.all {
        <button aria-pressed={speed == motion.speed} on.click={motion.set_speed(speed)}>
          {speed.label}
        </button>
      }
    </div>
  </div>
}
