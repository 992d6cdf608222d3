// A map of the sections.
import ../../share/grid { Grid }
import ../../share/paths { dots_path, loop_color, tiles_path }
import ../../share/points { Point, dots, gaps }
import ../../src/kolams { ShownKolam }
import ./board { Board, Marker, with_copies }
import ./kolam_layout { whose }

pub view SectionMap(kolam: ShownKolam) {
  var pointed: Point? = none

  <figure>
    <Board grid={kolam.grid} enabled={[]} pressed={[]} pointed={edit @pointed} on.press={}>
      <path class="no-family" d={tiles_path(gaps(kolam.grid))}/>
      for family in kolam.families {
        <SectionTiles grid={kolam.grid} number={family.number} section={family.section}/>
      }
      <g class="lines"><path class="dots" d={dots_path(dots(kolam.grid))}/></g>
    </Board>
    <figcaption class="muted">
      if @pointed is some(gap) {
        {whose(kolam, gap)}
      } else {
        "Each tile is a gap between two dots. The fainter ones are copies."
      }
    </figcaption>
  </figure>
}

view SectionTiles(grid: Grid, number: Int, section: List<Point>) {
  live color = loop_color(number)

  <g class="section-{number}" fill="hsl({@color.hue} {@color.saturation}% {@color.lightness}%)">
    <path class="family-tiles copies" d={tiles_path(with_copies(grid, section))}/>
    <path class="family-tiles" d={tiles_path(section)}/>
    for gap in section key gap.number() {
      <Marker class="section-marker" gap={gap} text="{number}"/>
    }
  </g>
}
