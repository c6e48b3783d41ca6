// The controls that sit under the sky.
import icons { Icon }
import ../rules/viewpoint { Mode }
import ../state/motion { Speed }
import ../state/observer

pub view ModeControls() {
  <div class="segmented" role="group" aria-label="View">
    for mode in Mode.all {
      <button
        aria-pressed={mode == observer.looking.mode}
        disabled={mode != :above and observer.looking.home is none}
        on.click={observer.set_mode(mode)}
      >
        {mode.label}
      </button>
    }
  </div>
}

pub view TimeControls() {
  <div class="time">
    <span class="day">"Day {motion.day.with_commas()}"</span>
    <button
      class="icon"
      aria-label={if motion.is_playing { "Pause" } else { "Play" }}
      on.click={motion.play_or_pause()}
    >
      <Icon name={if motion.is_playing { icons.pause } else { icons.play }}/>
    </button>
    <div class="segmented" role="group" aria-label="Speed">
      for speed in Speed.all {
        <button aria-pressed={speed == motion.speed} on.click={motion.set_speed(speed)}>
          {speed.label}
        </button>
      }
    </div>
  </div>
}
