// The kolam that most scenes begin with. Ann organizes it, Bo is an Iyer and Cy is a Rao.
import calls { ExportCall }
import server/scenarios { TestClient }
import ../share/drawing { Drawing }
import ../share/grid { Grid }
import ../share/loops { count_loops }
import ../share/outcome { Outcome }
import ../share/points { Point, at }
import ../share/proposing { outcome_of }
import ../share/replay { left_to_take_back }
import ./account { joined }
import ./families { ShownFamily }
import ./invitations
import ./kolams { ShownKolam }
import ./saving

// Nine dots. The Iyers get the gaps at (-1, -2), (-2, -1) and (0, -1), and the Raos get those at
// (-1, 0), (-2, 1), (0, 1) and (-1, 2).
pub const small_grid = Grid { shape: :rectangle, columns: 3, rows: 3, symmetry: :mirror }

pub data Street { id: Text, ann: TestClient, bo: TestClient, cy: TestClient }

pub fn new_street(grid: Grid = small_grid) -> Street {
  ann = joined("ann")
  id = ann.send(Server.kolams.create("Pongal", grid, :rings, ["Iyer", "Rao"]))
  street = Street { id, ann, bo: joined("bo"), cy: joined("cy") }
  street.bo.send(Server.invitations.accept(street.code_of("Iyer")))
  street.cy.send(Server.invitations.accept(street.code_of("Rao")))
  street
}

pub fn Street.shown(self) -> ShownKolam { @ann.send(Server.kolams.show(@id)) }

pub fn Street.family(self, name: Str) -> ShownFamily {
  copy (@shown().families.first_where(it => it.name == name) else panic("no such family"))
}

pub fn Street.code_of(self, name: Str) -> Text {
  (codes, family) = (@ann.send(Server.invitations.codes(@id)), @family(name))
  copy (codes.first_where(it => it.family_id == family.id) else panic("no code")).code
}

pub fn Street.drawing(self) -> Drawing {
  kolam = @shown()
  Drawing(kolam.grid, kolam.crossings)
}

// The call that would flip these gaps, from a screen that shows the kolam as it is now.
pub fn Street.flipping(self, gaps: [Point]) -> ExportCall<()> {
  drawing = @drawing()
  changes = gaps.map(gap => drawing.flip_at(gap))
  shown = Outcome { before: count_loops(drawing), after: count_loops(drawing.after_all(changes)) }
  Server.saving.save(@id, changes, shown)
}

// The call that would take back a save, from a screen that shows the kolam as it is now. The oldest
// save's `number` is 1.
pub fn Street.taking_back(self, number: Int) -> ExportCall<Bool> {
  (drawing, saves) = (@drawing(), @ann.send(Server.saving.history(@id)))
  entry = saves[saves.size - number]
  shown = outcome_of(drawing, left_to_take_back(drawing, entry.changes))
  Server.saving.take_back(@id, entry.id, shown)
}

// Makes the small grid one line. The Iyers join the top row to the middle dot, and the Raos do the
// rest.
pub fn Street.finish(self) {
  @bo.send(@flipping([at(-1, -2), at(0, -1)]))
  @cy.send(@flipping([at(-1, 0), at(0, 1), at(-1, 2)]))
}
