// How many loops there are, with a swatch that picks each one out.
import ../../share/paths { DrawnLoop }
import ./picture { describe_count }

const most_swatches = 30

// Which drawing is on the board.
pub table Showing | if_whole: Str {
  saved           | "You did it together! You can still reshape it, so long as it stays whole."
  unsaved         | "It's unbroken. Save it for everyone to see."
  proposing       | "It's unbroken. A proposal is saved once the families that it needs agree."
  previewing      | "It would be unbroken, once the families that it needs agree."
}

pub view LoopCount(loops: List<DrawnLoop>, showing: Showing, edit picked: Int?) {
  <section class="loop-count">
    <h2 aria-live="polite">{describe_count(loops.size)}</h2>
    if loops.size > 1 {
      <p class="muted">"Join them into one. Press a color to follow its loop."</p>
      <div class="swatches">
        for i, drawn in loops[..min(loops.size, most_swatches)] key i {
          <button
            class="plain"
            aria-label="Follow loop {i + 1}"
            aria-pressed={@picked == i}
            style.color="{drawn.color.rgb()}"
            on.click={@picked = if @picked == i { none } else { some(i) }}
          ></button>
        }
        if loops.size > most_swatches {
          <span class="muted">"and {loops.size - most_swatches} more"</span>
        }
      </div>
    } else {
      <p class="muted">{showing.if_whole}</p>
    }
  </section>
}
