// The running sky. Only this file can change it, and this file knows nothing of the viewpoint.
import ../rules/sky { Sky, earliest_tick }
import ../rules/trips { Refusal, Trip }

pub table Speed | label: Str | days_per_second: F64 {
  slow          | "¼×"       | 0.25
  normal        | "1×"       | 1.0
  fast          | "3×"       | 3.0
  fastest       | "8×"       | 8.0
}

// A hidden tab gets no frames, so a longer gap than this is cut short.
const longest_frame_seconds = 0.25

pub var sky = Sky()
pub var speed = Speed.normal
pub var is_playing = not prefers_reduced_motion()
pub var is_backward = false

// The tick at which the trip that's under way will end.
pub var destination: Int? = none

// Why the last trip that she asked for wasn't made.
pub var refusal: Refusal? = none

pub live ticks = @sky.ticks
pub live day = @sky.day()
pub live latest_day = @sky.latest_day
pub live record = @sky.record

// package.stet lets other files call just `travel` and these four functions. None of the four
// changes the time, or where a trip ends.
pub fn prefers_reduced_motion() -> Bool {
  claim identical(@sky, old @sky) and @speed == old @speed and @is_playing == old @is_playing
  claim @is_backward == old @is_backward and @destination == old @destination

  Window.matches_media("(prefers-reduced-motion: reduce)")
}

pub fn set_speed(chosen: Speed) {
  claim identical(@sky, old @sky) and @destination == old @destination

  @speed = chosen
}

pub fn play_or_pause() {
  claim @sky.ticks == old @sky.ticks and @sky.is_settled() and @destination == old @destination

  @is_playing = not @is_playing
  @sky.settle()
}

pub fn turn_around() {
  claim identical(@sky, old @sky) and @destination == old @destination

  @is_backward = not @is_backward
}

pub fn travel(trip: Trip) {
  claim @speed == old @speed and @is_backward == old @is_backward

  // A trip replaces any that's unfinished. One that's refused changes nothing about the clock.
  claim any trips.plan(_, planned) returned answer {
    planned == trip and match answer {
      :go(tick) => @destination == tick and not @is_playing
      :refuse(_) => @destination == old @destination and @is_playing == old @is_playing
    }
  }

  claim @sky.ticks == old @sky.ticks

  match trips.plan(edit @sky, trip) {
    :refuse(reason) => @refusal = reason
    :go(tick) => {
      pause()
      @refusal = none
      @destination = tick
    }
  }
}

// The sky stays as it was until the whole way has been worked out.
task journey {
  run while @destination is some(tick)

  while not @sky.prepare(tick) { _ = await Window.next_frame() }
  arrive(tick)
}

fn arrive(tick: Int) {
  claim @sky.ticks == tick and @sky.is_settled() and not @is_playing and @destination is none
  claim @speed == old @speed and @is_backward == old @is_backward

  @sky.go_to(tick)
  @is_playing = false
  @destination = none
}

fn pause() {
  @is_playing = false
  @sky.settle()
}

task run {
  run while @is_playing

  var last_frame = await Window.next_frame()
  loop {
    now = await Window.next_frame()
    days = min((now - last_frame) / 1000.0, longest_frame_seconds) * @speed.days_per_second
    last_frame = now
    @sky.run(if @is_backward { -days } else { days })
    if @is_backward and @sky.ticks == earliest_tick {
      pause()
      @is_backward = false
    }
  }
}
