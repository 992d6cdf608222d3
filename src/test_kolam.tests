// A kolam for a scene to play on, with its people. street.tests and dead_end.tests set up the two
// that most scenes begin with.
import calls { CallError, ExportCall, Seen }
import test_tabs { BrowserTab }
import server/scenarios { TestClient }
import ../share/drawing { Change, Drawing }
import ../share/grid { Grid }
import ../share/loops { count_loops }
import ../share/outcome { Outcome, outcome_of }
import ../share/points { Point }
import ../share/replay { left_to_take_back }
import ../share/starts { Start }
import ./account { joined }
import ./endings { ShownEnding }
import ./entries { ShownSave }
import ./families { ShownFamily }
import ./invitations
import ./kolams { ShownKolam }
import ./proposals { ShownProposal }
import ./saving
import ./sections
import ./state { FamilyName }

const family_names: List<FamilyName> = ["Iyer", "Rao", "Nair", "Das"]

// Ann organizes it. `members` has the first member of each family, and `first_saves` is how many
// saves it took to set up.
pub data TestKolam { id: Text, ann: TestClient, members: List<TestClient>, first_saves: Int = 0 }

// Ann starts a kolam, and each of `members` joins a family of their own.
pub fn started_by(
  ann: TestClient,
  members: [TestClient],
  grid: Grid,
  start: Start = :rings,
) -> TestKolam {
  names = family_names[..members.size]
  id = ann.send(Server.kolams.create("Pongal", grid, start, names))
  kolam = TestKolam { id, ann, members }
  for i, member in members { kolam.join(member, names[i]) }
  kolam
}

// The same with new accounts, where each member is named after their family.
pub fn new_kolam(
  family_count: Int,
  grid: Grid,
  start: Start = :rings,
  iyer_called: Str? = none,
) -> TestKolam {
  ann = joined("ann")
  members = family_names[..family_count].map(family => {
    joined(family.lower_ascii(), called: if family == "Iyer" { iyer_called } else { none })
  })

  started_by(ann, members, grid, start: start)
}

pub fn TestKolam.iyer(self) -> TestClient { @members[0] }
pub fn TestKolam.rao(self) -> TestClient { @members[1] }
pub fn TestKolam.nair(self) -> TestClient { @members[2] }
pub fn TestKolam.das(self) -> TestClient { @members[3] }

// ## What the server has

pub fn TestKolam.shown(self) -> ShownKolam { @ann.send(Server.kolams.show(@id)) }

pub fn TestKolam.family(self, name: Str) -> ShownFamily {
  copy (@shown().families.first_where(it => it.name == name) else panic("no such family"))
}

pub fn TestKolam.code_of(self, name: Str) -> Text {
  (codes, family) = (@ann.send(Server.invitations.codes(@id)), @family(name))
  copy (codes.first_where(it => it.family_id == family.id) else panic("no code")).code
}

pub fn TestKolam.drawing(self) -> Drawing {
  kolam = @shown()
  Drawing(kolam.grid, kolam.crossings)
}

pub fn TestKolam.loops(self) -> Int { count_loops(@drawing()) }

// The history's entries since it was set up, newest first.
pub fn TestKolam.new_entries(self) -> List<ShownSave> {
  saves = @ann.send(Server.saving.history(@id))
  saves[..saves.size - @first_saves]
}

pub fn TestKolam.last_ending(self, member: TestClient) -> ShownEnding? {
  member.send(Server.kolams.show(@id)).my_last_ending
}

// Each open proposal, such as "rao for Rao: 3 to 1; Iyer by iyer, Das awaited".
pub fn TestKolam.open(self) -> List<Text> { @shown().proposals.map(summary) }

pub fn summary(proposal: ShownProposal) -> Text {
  needs = proposal.needs.map(need => {
    if need.agreed_by is some(name) { "{need.family} by {name}" } else { "{need.family} awaited" }
  })

  ShownProposal { person, family, outcome, .. } = proposal
  "{person} for {family}: {outcome.before} to {outcome.after}; {needs.join(", ")}"
}

// ## What people do

pub fn TestKolam.join(self, person: TestClient, family: Str) {
  person.send(Server.invitations.accept(@code_of(family)))
}

pub fn TestKolam.screen_of(self, person: TestClient) -> BrowserTab {
  person.open_tab("/kolams/{@id}")
}

// The call that would flip these gaps, from a screen that shows the kolam as it is now.
pub fn TestKolam.flipping(self, gaps: [Point]) -> ExportCall<()> {
  drawing = @drawing()
  changes = gaps.map(gap => drawing.flip_at(gap))
  shown = Outcome { before: count_loops(drawing), after: count_loops(drawing.after_all(changes)) }
  Server.saving.save(@id, changes, shown)
}

pub fn TestKolam.flip(self, member: TestClient, gaps: [Point]) { member.send(@flipping(gaps)) }

// The call that would take back a save, from a screen that shows the kolam as it is now. The oldest
// save's `number` is 1.
pub fn TestKolam.taking_back(self, number: Int) -> ExportCall<Bool> {
  (drawing, saves) = (@drawing(), @ann.send(Server.saving.history(@id)))
  entry = saves[saves.size - number]
  shown = outcome_of(drawing, left_to_take_back(drawing, entry.changes))
  Server.saving.take_back(@id, entry.id, shown)
}

pub fn TestKolam.take_back(self, member: TestClient, number: Int) -> Bool fails CallError {
  member.send(@taking_back(number))
}

pub fn TestKolam.propose(self, member: TestClient, changes: [Change]) -> Text fails CallError {
  member.send(Server.proposals.send(@id, changes))
}

pub fn TestKolam.agree(self, member: TestClient, proposal_id: Str) fails CallError {
  member.send(Server.proposals.agree(@id, proposal_id))
}

pub fn TestKolam.give(self, gap: Point, family: Str) fails CallError {
  @ann.send(Server.sections.assign(@id, gap, @family(family).id))
}

pub fn TestKolam.remove_family(self, name: Str) {
  @ann.send(Server.families.remove(@id, Seen.of(@family(name))))
}

pub fn TestKolam.remove_member(self, name: Str, family_name: Str) {
  family = @family(family_name)
  member = family.members.first_where(it => it.name == name) else panic("they're in it")
  @ann.send(Server.families.remove_member(@id, family.id, member.id))
}
