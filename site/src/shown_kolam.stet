// What the page works out from a kolam that the server has sent.
import ../../share/drawing { Drawing }
import ../../share/points { Point, original }
import ../../src/families { ShownFamily }
import ../../src/kolams { ListedKolam, ShownKolam }

pub fn saved_drawing(kolam: ShownKolam) -> Drawing { Drawing(kolam.grid, kolam.crossings) }

// The same for a kolam on the home screen, which is sent less of it.
pub fn listed_drawing(kolam: ListedKolam) -> Drawing { Drawing(kolam.grid, kolam.crossings) }

pub fn my_family(kolam: ShownKolam) -> ShownFamily? {
  kolam.families.first_where(family => kolam.my_family_id == family.id)
}

// The family whose section has this gap, or has it as a copy.
pub fn holder_of(kolam: ShownKolam, gap: Point) -> ShownFamily? {
  kolam.families.first_where(family => family.section.has(original(kolam.grid.symmetry, gap)))
}

pub fn whose(kolam: ShownKolam, gap: Point) -> Text {
  family = holder_of(kolam, gap) else return "That gap hasn't been given to a family yet."
  if kolam.my_family_id == family.id {
    "That gap is yours."
  } else {
    "That gap is for {family.name}."
  }
}
