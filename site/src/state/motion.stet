// The running sky. Only this file can change it, and this file knows nothing of the viewpoint.
import ../rules/sky { Sky, earliest_tick }

pub table Speed | label: Str | days_per_second: F64 {
  slow          | "¼×"       | 0.25
  normal        | "1×"       | 1.0
  fast          | "3×"       | 3.0
  fastest       | "8×"       | 8.0
}

// A hidden tab gets no frames, so a longer gap than this is cut short.
const longest_frame_seconds = 0.25

pub var sky = Sky()
pub var speed = Speed.normal
pub var is_playing = not is_unwelcome()
pub var is_backward = false

pub live ticks = @sky.ticks
pub live day = @sky.day()
pub live record = @sky.record

// package.stet lets other files call just these four functions, and none of them changes the time.
pub fn is_unwelcome() -> Bool {
  claim identical(@sky, old @sky) and @speed == old @speed and @is_playing == old @is_playing

  Window.matches_media("(prefers-reduced-motion: reduce)")
}

pub fn set_speed(chosen: Speed) {
  claim identical(@sky, old @sky)

  @speed = chosen
}

pub fn play_or_pause() {
  claim @sky.ticks == old @sky.ticks and @sky.is_settled()

  @is_playing = not @is_playing
  @sky.settle()
}

pub fn turn_around() {
  claim identical(@sky, old @sky)

  @is_backward = not @is_backward
}

fn pause() {
  @is_playing = false
  @sky.settle()
}

task run {
  run while @is_playing

  var last_frame = await Window.next_frame()
  loop {
    now = await Window.next_frame()
    days = min((now - last_frame) / 1000.0, longest_frame_seconds) * @speed.days_per_second
    last_frame = now
    @sky.run(if @is_backward { -days } else { days })
    if @is_backward and @sky.ticks == earliest_tick {
      pause()
      @is_backward = false
    }
  }
}
