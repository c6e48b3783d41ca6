// The choice of view, which sits under the sky.
import ../rules/viewpoint { Mode }
import ../state/observer

pub view ModeControls() {
  <div class="segmented" role="group" aria-label="View">
    for mode in Mode.all {
      <button
        aria-pressed={mode == observer.looking.mode}
        disabled={mode != :above and observer.looking.home is none}
        on.click={observer.set_mode(mode)}
      >
        {mode.label}
      </button>
    }
  </div>
}
