// The controls for the clock. They're kept out of views/, so that package.stet can deny them any
// sight of the viewpoint.
import browser
import icons { Icon }
import json
import ./rules/orrery { ticks_per_day }
import ./rules/sky { earliest_day }
import ./rules/trips { Trip }
import ./rules/words
import ./state/motion { Speed }

// The trip that was on the TripButton that she pressed.
fn trip_of(submission: EventHandle) -> Trip? {
  button = try browser.event_of(submission)?.as<SubmitEvent>()?.submitter
  json.try_decode<Trip>(try button.get_attribute("value"))
}

pub view TimeControls() {
  var typed = ""

  // The thumb stays where she put it while the sky catches up.
  live thumb = (motion.destination else motion.ticks) / ticks_per_day

  <div class="time">
    <span class="day">"Day {words.moment(motion.ticks)}"</span>
    <button
      class="backward"
      aria-label="Run backward"
      aria-pressed={motion.is_backward}
      on.click={motion.turn_around()}
    >
      <Icon name={icons.rewind}/>
      <span>"Run backward"</span>
    </button>
    <button
      class="icon"
      aria-label={if motion.is_playing { "Pause" } else { "Play" }}
      on.click={motion.play_or_pause()}
    >
      <Icon name={if motion.is_playing { icons.pause } else { icons.play }}/>
    </button>
    <div class="segmented" role="group" aria-label="Speed">
      for speed in Speed.all {
        <button aria-pressed={speed == motion.speed} on.click={motion.set_speed(speed)}>
          {speed.label}
        </button>
      }
    </div>
  </div>
  <div class="travel">
    <p id="range-of-days" role="status">
      if motion.refusal == :out_of_range { {words.range_of_days(motion.latest_day)} }
    </p>
    <input
      type="range"
      aria-label="Day"
      min={earliest_day}
      max={trips.last_slider_day(motion.latest_day)}
      value={@thumb}
      on.input={motion.travel(:day(value))}
    />
    <form on.submit={motion.travel(:typed(@typed))}>
      <label for="day">"Go to day"</label>
      <input
        id="day"
        inputmode="numeric"
        autocomplete="off"
        aria-describedby="range-of-days"
        value={edit @typed}
      />
      <button>"Go"</button>
    </form>
  </div>
  <form
    id="trips"
    hidden
    on.submit={motion.travel(trip_of(event.handle) else panic("that button has no trip"))}
  ></form>
  <p class="traveling" role="status">
    if motion.destination is some(tick) { <span>"Traveling to day {words.moment(tick)}…"</span> }
  </p>
}
