// A kolam as it looks on the floor.
import ../../share/drawing { Drawing }
import ../../share/grid { Grid }
import ../../share/outcome { Outcome }
import ../../share/paths { DrawnLoop, dots_path, drawn_loops, view_box }
import ../../share/points { dots }

pub fn describe_count(loops: Int) -> Text {
  if loops == 1 { "One line" } else { "{loops} loops" }
}

pub fn describe_outcome(outcome: Outcome) -> Text {
  "{describe_count(outcome.before)} → {describe_count(outcome.after)}"
}

// `children` are drawn under the line.
pub view Picture(drawing: Drawing, children: view()) {
  live loops = drawn_loops(drawing)

  <div class="floor">
    <svg
      viewBox={view_box(drawing.grid)}
      role="img"
      aria-label="A kolam: {describe_count(@loops.size)}"
    >
      children()
      <Lines grid={drawing.grid} loops={@loops}/>
    </svg>
  </div>
}

// The dots and the loops, for inside an <svg>. If one loop is `picked`, the others fade.
pub view Lines(grid: Grid, loops: List<DrawnLoop>, picked: Int? = none) {
  <g class="lines">
    <path class="dots" d={dots_path(dots(grid))}/>
    for i, drawn in loops key i {
      <path
        class="loop"
        class.faded={picked is some(chosen) and chosen != i and chosen < loops.size}
        d={drawn.path}
        stroke="{drawn.color.rgb()}"
      />
    }
  </g>
}
