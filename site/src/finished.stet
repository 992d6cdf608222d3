// What there is to do once a kolam is one line.
import icons { Icon }
import ../../share/paths { DrawnLoop }

pub view Finished(edit is_tracing: Bool) {
  <section>
    <h2>"Take it to the doorstep"</h2>
    <p class="muted">
      "Lay the dots first, and then follow the line round without lifting your hand."
    </p>
    <div class="row">
      <button on.click={@is_tracing = not @is_tracing}>
        if @is_tracing {
          <Icon name={icons.square}/>"Stop"
        } else {
          <Icon name={icons.play}/>"Watch it being drawn"
        }
      </button>
      <button on.click={Window.print()}><Icon name={icons.printer}/>"Print"</button>
    </div>
  </section>
}

// Draws the line from end to end, at about the pace of a quick hand.
pub view Trace(line: DrawnLoop, on.end) {
  live duration = 100ms * line.strands

  // The whole line stays lit for a moment at the end.
  task finish {
    await sleep(@duration + 1s)
    await on.end()
  }

  <path class="trace" d={line.path} pathLength="1" style.animation-duration="{@duration.ms()}ms"/>
}
