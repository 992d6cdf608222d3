// The joins that are suggested, or a detour if there are none.
import ../../share/drawing { Change }
import ../../share/hints { Hints }
import ../../share/joins { Move }
import ../../share/points { Point }
import ../../src/kolams { ShownKolam }
import ./board { Marker }
import ./picture { describe_count }
import ./shown_kolam { holder_of }
import ./wayfinding { gap_name }

pub view HintMarkers(hints: Hints) {
  for i, move in hints.listed key i {
    <Marker class="hint-marker" gap={move.change.gap} text="{i + 1}"/>
  }
}

pub view HintList(
  kolam: ShownKolam,
  hints: Hints,
  edit pointed: Point?,
  on.try: Change,
  on.propose: List<Change>,
) {
  <section class="hints">
    if hints.is_detour {
      <h2>"Take a detour"</h2>
      <p class="muted">"No single change lowers the count now, but these do, one after another."</p>
    } else {
      <h2>"Suggested joins"</h2>
      <p class="muted">"Each lowers the count when it's made alone, with its copies."</p>
    }
    <ol tabindex="-1">
      for i, move in hints.listed key move.change.gap.number() {
        gap = move.change.gap
        holder = holder_of(kolam, gap)
        <li on.pointerenter={@pointed = gap} on.pointerleave={@pointed = none}>
          <span class="hint-number">{i + 1}</span>
          <div>
            <strong>"{move.change.choice.label} → {describe_count(move.loops)}"</strong>
            <small>"In {gap_name(kolam.grid, gap)}"</small>
          </div>
          if holder is some(family)
              and kolam.my_family_id == family.id
              and (i == 0 or not hints.is_detour) {
            <button aria-label="Try {i + 1}" on.click={on.try(move.change)}>"Try"</button>
          } else {
            <span class="badge">{holder?.name else "Not given out"}</span>
          }
        </li>
      }
    </ol>
    if not hints.is_detour {
      <p class="muted joins-open">{joins_by_family(kolam, hints.open)}</p>
    } else if kolam.my_family_id is not none {
      <button on.click={on.propose(hints.listed.map(move => move.change))}>
        "Propose this detour"
      </button>
    }
  </section>
}

// Such as "Joins open now: Iyer (3), Rao (1)".
fn joins_by_family(kolam: ShownKolam, open_joins: [Move]) -> Text {
  var counts = List<Text>(), left = open_joins.size
  for family in kolam.families {
    count = open_joins.count(join => family.section.has(join.change.gap))
    if count > 0 { counts.push("{family.name} ({count})") }
    left -= count
  }

  if left > 0 { counts.push("not given out ({left})") }
  "Joins open now: {counts.join(", ")}"
}
