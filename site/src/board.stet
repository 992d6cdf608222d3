// A kolam whose gaps can be pressed.
import extra/zoomable { Zoom, Zoomable }
import ../../share/grid { Grid }
import ../../share/paths { extent, scale, tiles_path, view_box }
import ../../share/points { Point, copies, gaps, original }
import ./wayfinding { gap_after, gap_name }

// `children` are drawn under the buttons. `pointed` is the gap that has the pointer or the focus,
// and it's outlined with its copies. Only the originals in `enabled` and their copies look
// pressable, but `on.press` hears of any, so that it can say why not.
pub view Board(
  grid: Grid,
  enabled: List<Point>,
  pressed: List<Point>?,
  edit pointed: Point?,
  children: view(),
  on.press: Point,
) {
  // The Tab key stops at one gap, and the arrows go to the rest.
  var focused: Point? = none
  live all_gaps = gaps(grid)
  live tab_stop = @focused else enabled.first() else @all_gaps[0]
  var zoom = Zoom.new()
  var zoom_at_press: Zoom? = none

  // The frame takes two quick presses as a wish to zoom, but on a gap they're two choices.
  fn press(gap: Point) {
    @zoom = @zoom_at_press else @zoom
    @zoom_at_press = none
    on.press(gap)
  }

  <Zoomable label="The kolam" zoom={edit @zoom} class="board" most={4.0}>
    <div class="floor">
      <svg
        viewBox={view_box(grid)}
        role="group"
        aria-label="Gaps"
        style.--across={extent(grid.columns)}
        style.--down={extent(grid.rows)}
        style.--zoom={@zoom.scale}
        on.pointerleave={@pointed = none}
      >
        children()
        if @pointed is some(gap) {
          <path class="pointed" d={tiles_path(copies(grid.symmetry, gap))}/>
        }
        for gap in @all_gaps key gap.number() {
          source = original(grid.symmetry, gap)
          <path
            id="gap-{gap.number()}"
            class="gap"
            class.enabled={enabled.has(source)}
            d={tiles_path([gap])}
            role="button"
            aria-label={gap_name(grid, gap)}
            aria-pressed={pressed?.has(source)}
            tabindex={if gap == @tab_stop { 0 } else { -1 }}
            on.pointerenter={@pointed = gap}
            on.focus={(@focused, @pointed) = (gap, gap)}
            on.blur={@pointed = none}
            on.pointerdown={@zoom_at_press = @zoom}
            on.click={press(source)}
            on.keydown={
              if event.key is "Enter" | " " {
                on.press(source)
              } else if event.key.starts_with("Arrow") {
                Window.focus("gap-{(gap_after(grid, gap, event.key) else gap).number()}")
              } else {
                return
              }

              event.prevent_default()
              event.stop_propagation()
            }
          />
        }
      </svg>
    </div>
  </Zoomable>
}

// A small disc on a gap, with a number or a sign in it.
pub view Marker(gap: Point, text: Str, ...g) {
  <g transform="translate({gap.x * scale} {gap.y * scale})" aria-hidden="true" ...>
    <circle r="3.4"/>
    <text>{text}</text>
  </g>
}

// These gaps and their copies, each once.
pub fn with_copies(grid: Grid, originals: [Point]) -> List<Point> {
  gaps(grid).filter(gap => originals.has(original(grid.symmetry, gap)))
}
