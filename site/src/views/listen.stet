// Plays the chosen pair's rhythm.
import browser
import icons { Icon }
import ../rules/chimes
import ../rules/moons { Moon }
import ../state/motion

const ring_seconds = 1.2

// A browser allows sound only after a click, so this is made by the first one.
var audio: AudioContext? = none
var is_listening = false

pub view Listen(home: Moon, partner: Moon) {
  // A test can't hear, so it reads this.
  var count = 0

  // Every trip ends paused, so the laps that it skips aren't rung.
  task ring_each_lap {
    run while @is_listening and motion.is_playing
    restart on home, partner

    var rung = Map.of([home, partner], moon => (moon, chimes.laps_made(motion.sky, moon)))
    loop {
      _ = await Window.next_frame()
      for moon in [home, partner] {
        laps = chimes.laps_made(motion.sky, moon)
        if rung.get(moon) != laps {
          ring(chimes.pitch(motion.sky, moon))
          @count += 1
        }

        rung[moon] = laps
      }
    }
  }

  <button class="ghost small" aria-pressed={@is_listening} data-chimes={@count} on.click={toggle()}>
    <Icon name={if @is_listening { icons.volume_2 } else { icons.volume_x }}/>
    "Hear each lap"
  </button>
}

fn toggle() {
  if @audio is none and window.supports("AudioContext") { @audio = AudioContext() }
  @is_listening = not @is_listening
}

fn ring(frequency: F64) {
  context = @audio else return
  now = context.current_time
  tone = OscillatorNode(context, frequency: frequency, type: :triangle)
  volume = GainNode(context)

  // High notes come more often and sound louder, so they're played more softly.
  volume.gain.set_value_at_time(0.0, now)
  volume.gain.linear_ramp_to_value_at_time(min(70.0 / frequency, 0.25), now + 0.008)
  volume.gain.exponential_ramp_to_value_at_time(0.0005, now + ring_seconds)
  tone.connect(volume)
  volume.connect(context.destination)
  tone.start(now)
  tone.stop(now + ring_seconds)
}
