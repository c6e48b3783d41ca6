import ../rules/moons { Moon }
import ../rules/plot { points_text }
import ../rules/sketch
import ../state/motion

// The figure that two moons draw. It's sketched once, when it appears, and then holds still.
pub view Figure(a: Moon, b: Moon) {
  var drawn = sketch.of(motion.sky, a, b)

  <svg class="figure" viewBox="-50 -50 100 100" aria-hidden="true">
    <circle r="4" fill="#8d7f63"/>
    <circle r="7" fill="none" stroke="#8d7f6390" stroke-width="2"/>
    <polyline
      points={points_text(@drawn.trail)}
      fill="none"
      stroke={@drawn.traced.color}
      stroke-linejoin="round"
    />
    <circle cx={@drawn.pin.x} cy={@drawn.pin.y} r="3" fill={@drawn.pinned.color}/>
  </svg>
}
