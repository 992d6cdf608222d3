// A map of the sections, on which the organizer gives them out.
import icons { Icon }
import widgets/dialog
import ../../share/grid { Grid }
import ../../share/paths { dots_path, drawn_loops, loop_color, tiles_path }
import ../../share/points { Point, dots, gaps, originals }
import ../../src/kolams { ShownKolam }
import ../../src/sections
import ./board { Board, Marker, with_copies }
import ./picture { Lines }
import ./shown_kolam { holder_of, saved_drawing, whose }

// What pressing a gap does to it.
type Brush = look | give(family_id: Text) | give_to_nobody

pub view SectionMap(id: Text, kolam: ShownKolam) {
  live spare = originals(kolam.grid).count(gap => holder_of(kolam, gap) is none)
  live loops = drawn_loops(saved_drawing(kolam))
  var pointed: Point? = none
  var brush = Brush.look

  // Each press is sent by itself, in order, so the organizer needn't wait between them.
  action paint(gap: Point, used: Brush) {
    queue if running

    match used {
      :look => return
      :give(family_id) => await Server.sections.assign(id, gap, family_id)
      :give_to_nobody => await Server.sections.assign(id, gap, none)
    }
  }

  <figure>
    if kolam.is_organizer { <Brushes id={id} kolam={kolam} brush={edit @brush}/> }
    <Board
      grid={kolam.grid}
      enabled={if @brush is :look { [] } else { originals(kolam.grid) }}
      pressed={none}
      pointed={edit @pointed}
      on.press={paint(value, @brush)}
    >
      <path class="no-family" d={tiles_path(gaps(kolam.grid))}/>
      for family in kolam.families {
        <SectionTiles grid={kolam.grid} number={family.number} section={family.section}/>
      }
      <g class="lines"><path class="dots" d={dots_path(dots(kolam.grid))}/></g>

      // The tiles aren't printed, so a printout has the saved line in their place.
      <g class="print-only"><Lines grid={kolam.grid} loops={@loops}/></g>
    </Board>
    <figcaption class="muted">
      if @pointed is some(gap) {
        {whose(kolam, gap)}
      } else if @brush is not :look {
        "Press a tile to hand it over with its copies. A family keeps those that it has drawn in."
      } else {
        "Each tile is a gap between two dots. The fainter ones are copies."
      }
    </figcaption>
    if @spare > 0 {
      <p class="alert warning">
        "Nobody can draw in {@spare.with_noun("gap", "gaps")} yet. The organizer gives them out."
      </p>
    }
  </figure>
}

view Brushes(id: Text, kolam: ShownKolam, edit brush: Brush) {
  fn share_out() {
    detail = "This replaces every family's section, but each keeps the gaps that it has drawn in."
    if await dialog.confirm("Share the gaps out evenly?", detail: detail, accept: "Share out") {
      await Server.sections.share_out(id)
    }
  }

  <div class="row brushes" role="group" aria-label="Give gaps to">
    <span class="muted">"Give gaps to"</span>
    for family in kolam.families {
      <BrushButton choice={:give(family.id)} brush={edit @brush}>
        "{family.number} · {family.name}"
      </BrushButton>
    }
    <BrushButton choice={:give_to_nobody} brush={edit @brush}>"Nobody"</BrushButton>
    <button class="small ghost end" on.click={await share_out()}>
      <Icon name={icons.chart_pie}/>"Share out evenly"
    </button>
  </div>
}

view BrushButton(choice: Brush, edit brush: Brush, children: view()) {
  <button
    class="small"
    aria-pressed={@brush == choice}
    on.click={@brush = if @brush == choice { :look } else { choice }}
  >
    children()
  </button>
}

view SectionTiles(grid: Grid, number: Int, section: List<Point>) {
  <g class="section-{number}" fill="{loop_color(number).rgb()}">
    <path class="family-tiles copies" d={tiles_path(with_copies(grid, section))}/>
    <path class="family-tiles" d={tiles_path(section)}/>
    for gap in section key gap.number() {
      <Marker class="section-marker" gap={gap} text="{number}"/>
    }
  </g>
}
