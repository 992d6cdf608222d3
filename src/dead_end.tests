// The kolam that the scenes about proposals and taking back begin with: four families at a dead end
// of 3 loops. Ann organizes it, and is in no family. Each family's first member is named after it.
import calls { CallError, Seen }
import test_tabs { BrowserTab }
import server/scenarios { TestClient }
import ../share/drawing { Change }
import ../share/loops { count_loops }
import ../share/points { Point, at, square }
import ./account { joined }
import ./endings { ShownEnding }
import ./families
import ./invitations
import ./kolams
import ./proposals { ShownProposal }
import ./saving
import ./sections
import ./state { FamilyName }
import ./street { Street }

// `row(1, 2)` is the gap in row 1 between dots 2 and 3.
pub fn row(number: Int, dot: Int) -> Point { at(2 * dot - 5, 2 * number - 6) }
pub fn column(number: Int, dot: Int) -> Point { at(2 * number - 6, 2 * dot - 5) }

pub fn cross(gap: Point) -> Change { Change { gap, choice: :cross } }
pub fn turn(gap: Point) -> Change { Change { gap, choice: :turn } }

// The first step is Iyer's, and the second is Das's.
pub const detour: List<Change> = [turn(row(1, 1)), cross(row(3, 2))]

pub data DeadEnd {
  id: Text,
  street: Street,
  ann: TestClient,
  iyer: TestClient,
  rao: TestClient,
  nair: TestClient,
  das: TestClient,
}

pub fn new_dead_end(iyer_called: Str? = none) -> DeadEnd {
  (ann, iyer, rao) = (joined("ann"), joined("iyer", called: iyer_called), joined("rao"))
  names: List<FamilyName> = ["Iyer", "Rao", "Nair", "Das"]
  id = ann.send(Server.kolams.create("Pongal", square(5, :quarter_turn), :rings, names))
  street = Street { id, ann, bo: iyer, cy: rao }
  kolam = DeadEnd { id, street, ann, iyer, rao, nair: joined("nair"), das: joined("das") }
  for i, member in [iyer, rao, kolam.nair, kolam.das] { kolam.join(member, names[i]) }
  kolam.flip(iyer, [row(1, 1), column(1, 1)])
  kolam.flip(rao, [row(1, 2), column(2, 1)])
  kolam.flip(kolam.nair, [row(3, 1), column(1, 2)])
  kolam
}

pub fn DeadEnd.join(self, person: TestClient, family: Str) {
  person.send(Server.invitations.accept(@street.code_of(family)))
}

pub fn DeadEnd.flip(self, member: TestClient, gaps: [Point]) { member.send(@street.flipping(gaps)) }

// Iyer's, Rao's and Nair's saves are numbers 1, 2 and 3.
pub fn DeadEnd.take_back(self, member: TestClient, number: Int) -> Bool fails CallError {
  member.send(@street.taking_back(number))
}

pub fn DeadEnd.propose(self, member: TestClient, changes: [Change]) -> Text fails CallError {
  member.send(Server.proposals.send(@id, changes))
}

pub fn DeadEnd.agree(self, member: TestClient, proposal_id: Str) fails CallError {
  member.send(Server.proposals.agree(@id, proposal_id))
}

pub fn DeadEnd.give(self, gap: Point, family: Str) fails CallError {
  @ann.send(Server.sections.assign(@id, gap, @street.family(family).id))
}

pub fn DeadEnd.remove_family(self, name: Str) {
  @ann.send(Server.families.remove(@id, Seen.of(@street.family(name))))
}

pub fn DeadEnd.remove_member(self, name: Str, family_name: Str) {
  family = @street.family(family_name)
  member = family.members.first_where(it => it.name == name) else panic("they're in it")
  @ann.send(Server.families.remove_member(@id, family.id, member.id))
}

pub fn DeadEnd.screen_of(self, person: TestClient) -> BrowserTab {
  person.open_tab("/kolams/{@id}")
}

pub fn DeadEnd.loops(self) -> Int { count_loops(@street.drawing()) }

// The history's entries since the dead end, newest first.
pub fn DeadEnd.new_entries(self) -> List<saving.ShownSave> {
  saves = @ann.send(Server.saving.history(@id))
  saves[..saves.size - 3]
}

pub fn DeadEnd.last_ending(self, member: TestClient) -> ShownEnding? {
  member.send(Server.kolams.show(@id)).my_last_ending
}

// Each open proposal, such as "rao for Rao: 3 to 1; Iyer by iyer, Das awaited".
pub fn DeadEnd.open(self) -> List<Text> { @street.shown().proposals.map(summary) }

pub fn summary(proposal: ShownProposal) -> Text {
  needs = proposal.needs.map(need => {
    if need.agreed_by is some(name) { "{need.family} by {name}" } else { "{need.family} awaited" }
  })

  ShownProposal { person, family, outcome, .. } = proposal
  "{person} for {family}: {outcome.before} to {outcome.after}; {needs.join(", ")}"
}
