// How many loops there are, with a swatch that picks each one out.
import ../../share/paths { DrawnLoop }
import ./picture { describe_count }

const most_swatches = 30

pub view LoopCount(loops: List<DrawnLoop>, is_saved: Bool, edit picked: Int?) {
  <section class="loop-count">
    <h2 aria-live="polite">{describe_count(loops.size)}</h2>
    if loops.size > 1 {
      <p class="muted">"Join them into one. Press a color to follow its loop."</p>
      <div class="swatches">
        for i, drawn in loops[..min(loops.size, most_swatches)] key i {
          color = drawn.color
          <button
            class="plain"
            aria-label="Follow loop {i + 1}"
            aria-pressed={@picked == i}
            style.color="hsl({color.hue} {color.saturation}% {color.lightness}%)"
            on.click={@picked = if @picked == i { none } else { some(i) }}
          ></button>
        }
        if loops.size > most_swatches {
          <span class="muted">"and {loops.size - most_swatches} more"</span>
        }
      </div>
    } else if is_saved {
      <p class="muted">
        "You did it together! You can still reshape it, so long as it stays whole."
      </p>
    } else {
      <p class="muted">"It's unbroken. Save it for everyone to see."</p>
    }
  </section>
}
