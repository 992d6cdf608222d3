// Plays generated steps on the server and on a plain model of NOTES.md's rules, and compares them.
import calls
import server/scenarios { TestClient, kill, start }
import ../share/drawing { Change, Drawing }
import ../share/loops { count_by_algebra }
import ../share/outcome { Outcome }
import ../share/points { Point, at }
import ./account { joined }
import ./families
import ./invitations
import ./kolams
import ./main { play }
import ./proposals { ShownProposal }
import ./saving
import ./sections
import ./street { small_grid }
import ./test_kolam { TestKolam, started_by }

// Their accounts all have the organizer's name, and they first join in this order.
table Person | called: Str {
  bo         | "Ann (2)"
  cy         | "Ann (3)"
  di         | "Ann (4)"
}

table Side | family: Str {
  iyer     | "Iyer"
  rao      | "Rao"
  nair     | "Nair"
}

const gaps: List<Point> = [
  at(-1, -2), at(-2, -1), at(0, -1), at(-1, 0), at(-2, 1), at(0, 1), at(-1, 2),
]

type Gap = Int where 0 <= it < 7
type Gaps = one(Gap) | two(Gap, Gap)

fn Gaps.list(self) -> List<Gap> {
  match self {
    :one(gap) => [gap]
    :two(first, second) => [first, second]
  }
}

// How many proposals have been sent, or entries made, since the one that's meant.
type Age = Int where 0 <= it <= 2

// A person's screen shows the kolam as it was when they last looked.
type Step =
  | look(Person)
  | flip(Person, Gaps)
  | flip_own(Person, Gaps)
  | take_back(Person, age: Age)
  | take_back_own(Person, pick: u8)
  | propose(Person, Gaps)
  | propose_well(Person, pick: u8)
  | agree(Person, age: Age)
  | agree_if_awaited(Person)
  | end(Person?, age: Age)
  | leave(Person)
  | join(Person, Side, has_first_link: Bool)
  | remove(Person)
  | assign(Gap, Side?)
  | share_out
  | crash

type Steps = List<Step> where it.size <= 24

const even_holders: List<Side?> = [:iyer, :iyer, :rao, :rao, :nair, :nair, :nair]

// `holders` has each change's family, and `ending` is none while it's open.
data Sent {
  id: Text,
  sender: (Person, Side),
  changes: List<Change>,
  holders: List<Side?>,
  is_reshaping: Bool,
  agreed: List<(Person, Side)>,
  ending: Text? = none,
}

fn Sent.awaits(self, side: Side) -> Bool {
  @ending is none and @holders.has(side) and not @agreed.any(it => it.1 == side)
}

// An entry in the history, with the crossings just before it and just after.
data Entry { by: (Person, Side), before: List<Point>, after: List<Point> }

// The kolam starts as rings, so each crossing is some family's work.
data Model {
  crossings: List<Point> = [],
  screens: List<List<Point>> = [[], [], []],
  sides: List<Side?> = [:iyer, :rao, :nair],
  holders: List<Side?> = even_holders,
  crossed_by: Map<Point, Side?> = Map(),
  has_new_link: List<Bool> = [false, false, false],
  sent: List<Sent> = [],
  entries: List<Entry> = [],
  story: List<Text> = [],
}

fn count_of(crossings: [Point]) -> Int { count_by_algebra(Drawing(small_grid, crossings)) }

fn with_changes(crossings: [Point], changes: [Change]) -> List<Point> {
  gaps.filter(
    gap => changes.last_where(it => it.gap == gap).map(it => it.choice is :cross)
      else crossings.has(gap)
  )
}

fn flips(screen: [Point], picked: [Point]) -> List<Change> {
  picked.map(gap => Change { gap, choice: if screen.has(gap) { :turn } else { :cross } })
}

fn Model.holder_of(self, gap: Point) -> Side? { @holders[gaps.find(gap) else panic("it's a gap")] }

fn Model.flip(edit self, scene: TestKolam, person: Person, picked: [Gap]) {
  screen = copy @screens[Int(person)]
  changes = flips(screen, picked.map(i => gaps[i]))
  shown = Outcome { before: count_of(screen), after: count_of(with_changes(screen, changes)) }
  is_saved = accepts(() => client(scene, person).send(Server.saving.save(scene.id, changes, shown)))

  side = @sides[Int(person)]
  wanted = with_changes(@crossings, changes)
  is_theirs = side is not none and picked.all(i => @holders[i] == side)
  expect is_saved == (is_theirs and @is_harmless(wanted, shown))
  if is_saved { @save(person, wanted) }
}

fn Model.is_harmless(self, wanted: [Point], shown: Outcome) -> Bool {
  (from, to) = (count_of(@crossings), count_of(wanted))
  keeps_promise =
    to < from or (shown.after >= shown.before and to - from <= shown.after - shown.before)
  wanted == @crossings or (keeps_promise and (from > 1 or to == 1))
}

fn Model.save(edit self, person: Person, wanted: [Point], remark: Str = "") {
  if wanted == @crossings { return }
  side = @sides[Int(person)] else panic("only a member can save")
  changed = gaps.filter(gap => wanted.has(gap) != @crossings.has(gap))
  for gap in changed {
    // Whatever has happened to the sections, no save undoes another family's work.
    expect wanted.has(gap) or @crossed_by[gap] == side
    @crossed_by[gap] = side
  }

  (from, to) = (count_of(@crossings), count_of(wanted))
  @story.insert(0, "{named((person, side))} {changed.size} {from} {to}{remark}")
  @entries.insert(0, Entry { by: (person, side), before: @crossings, after: wanted })
  (@crossings, @screens[Int(person)]) = (wanted, wanted)
}

// Each gap that it changed is as it was just before, and the others are as in `crossings`.
fn Entry.put_back(self, crossings: [Point]) -> List<Point> {
  gaps.filter(gap => {
    if @before.has(gap) != @after.has(gap) { @before.has(gap) } else { crossings.has(gap) }
  })
}

fn Model.take_back(edit self, scene: TestKolam, person: Person, age: Int) {
  (entry, screen) = (copy @entries[age], copy @screens[Int(person)])
  shown = Outcome { before: count_of(screen), after: count_of(entry.put_back(screen)) }
  id = copy scene.ann.send(Server.saving.history(scene.id))[age].id
  var was_any_left = false
  is_taken = accepts(() => {
    was_any_left = client(scene, person).send(Server.saving.take_back(scene.id, id, shown))
  })

  (side, wanted) = (@sides[Int(person)], entry.put_back(@crossings))
  is_theirs = side == entry.by.1
    and gaps.all(gap => wanted.has(gap) == @crossings.has(gap) or @holder_of(gap) == side)
  expect is_taken == (is_theirs and @is_harmless(wanted, shown))
  expect was_any_left == (is_taken and wanted != @crossings)
  if is_taken {
    @save(person, wanted, remark: " took back {named(entry.by)}")
  }
}

// What a proposal of these changes would be, or none if it has to be refused.
fn Model.as_sent(self, person: Person, asked: [Change]) -> Sent? {
  side = try @sides[Int(person)]
  wanted = with_changes(@crossings, asked)
  changes = flips(@crossings, gaps.filter(gap => wanted.has(gap) != @crossings.has(gap)))
  holders = changes.map(change => @holder_of(change.gap))
  (from, to) = (count_of(@crossings), count_of(wanted))
  if @sent.any(it => it.sender.1 == side and it.ending is none) { return none }
  if holders.has(none) or holders.all(it => it == side) { return none }
  if if from == 1 { to > 1 } else { to >= from } { return none }
  agreed: List<(Person, Side)> = if holders.has(side) { [(person, side)] } else { [] }
  Sent { id: "", sender: (person, side), changes, holders, is_reshaping: from == 1, agreed }
}

fn Model.propose(edit self, scene: TestKolam, person: Person, changes: [Change]) {
  var id: Text = ""
  is_sent = accepts(() => {
    id = client(scene, person).send(Server.proposals.send(scene.id, changes))
  })

  expected = @as_sent(person, changes)
  expect is_sent == (expected is not none)
  if expected is some(sent) { @sent.push(Sent { ..sent, id }) }
}

fn Model.agree(edit self, scene: TestKolam, person: Person, index: Int) {
  var sent = copy @sent[index]
  is_taken = accepts(() => client(scene, person).send(Server.proposals.agree(scene.id, sent.id)))
  expect is_taken == (sent.ending is none and sent.holders.has(@sides[Int(person)]))
  side = @sides[Int(person)] else return
  if not sent.awaits(side) { return }
  sent.agreed.push((person, side))
  if not Side.all.any(it => sent.awaits(it)) {
    for i, change in sent.changes {
      // Nobody's work is undone without their say.
      expect change.choice is :cross or sent.agreed.any(it => @crossed_by[change.gap] == it.1)
      @crossed_by[change.gap] = sent.holders[i]
    }

    wanted = with_changes(@crossings, sent.changes)
    (from, to) = (count_of(@crossings), count_of(wanted))
    expect to < from or to == 1
    names = sent.agreed.map(it => " {named(it)}").join("")
    @story.insert(0, "{named(sent.sender)} {sent.changes.size} {from} {to}{names}")
    @entries.insert(0, Entry { by: sent.sender, before: @crossings, after: wanted })
    (@crossings, sent.ending) = (wanted, "saved")
  }

  @sent[index] = sent
}

fn named(member: (Person, Side)) -> Text { "{member.0.called} {member.1.family}" }

// With no person, it's the organizer who ends it.
fn Model.end(edit self, scene: TestKolam, person: Person?, index: Int) {
  sent = copy @sent[index]
  caller = if person is some(member) { client(scene, member) } else { scene.ann }
  is_ended = accepts(() => caller.send(Server.proposals.end(scene.id, sent.id)))
  side = if person is some(member) { @sides[Int(member)] } else { none }
  may_end = person is none or side == sent.sender.1 or sent.holders.has(side)
  expect is_ended == (sent.ending is none and may_end)
  if is_ended { @sent[index].ending = Text(person?.called else "Ann") }
}

fn Model.lapse(edit self, removed: Person?) {
  for i, sent in copy @sent {
    (from, to) = (count_of(@crossings), count_of(with_changes(@crossings, sent.changes)))
    stands = sent.changes == flips(@crossings, sent.changes.map(it => it.gap))
      and sent.holders == sent.changes.map(it => @holder_of(it.gap))
      and (if sent.is_reshaping { to == 1 } else { to < from })
      and (sent.agreed + [sent.sender]).all(it => removed != it.0)
    if sent.ending is none and not stands { @sent[i].ending = "lapsed" }
  }
}

fn Model.play(edit self, scene: TestKolam, first_codes: [Text], step: Step) {
  match step {
    :look(person) => @screens[Int(person)] = copy @crossings
    :flip(person, picked) => @flip(scene, person, picked.list())
    :flip_own(person, picked) => {
      own = gaps.filter_map(gap => gaps.find(gap)).filter(i => @holders[i] == @sides[Int(person)])
      if not own.is_empty() {
        @flip(scene, person, picked.list().map(i => Gap(own[i % own.size])))
      }
    }
    :take_back(person, age) => if age < @entries.size { @take_back(scene, person, age) }
    :take_back_own(person, pick) => {
      var own = List<Int>()
      for age, entry in @entries {
        if @sides[Int(person)] == entry.by.1 { own.push(age) }
      }

      if not own.is_empty() { @take_back(scene, person, own[pick % own.size]) }
    }
    :propose(person, picked) => {
      changes = flips(@screens[Int(person)], picked.list().map(i => gaps[i]))
      @propose(scene, person, changes)
    }
    :propose_well(person, pick) => {
      pairs = gaps.flat_map(first => gaps.map(second => flips(@crossings, [first, second])))
      good = pairs.filter(changes => @as_sent(person, changes) is not none)
      if not good.is_empty() { @propose(scene, person, good[Int(pick) * 5 % good.size]) }
    }
    :agree(person, age) => if age < @sent.size { @agree(scene, person, @sent.size - 1 - age) }
    :agree_if_awaited(person) => if @sides[Int(person)] is some(side)
        and @sent.find_where(it => it.awaits(side)) is some(index) {
      @agree(scene, person, index)
    }
    :end(person, age) => if age < @sent.size { @end(scene, person, @sent.size - 1 - age) }
    :leave(person) => {
      has_left = accepts(() => client(scene, person).send(Server.invitations.leave(scene.id)))
      expect has_left == (@sides[Int(person)].take() is not none)
    }
    :join(person, side, has_first_link) => {
      code = if has_first_link { copy first_codes[Int(side)] } else { scene.code_of(side.family) }

      has_joined = accepts(() => client(scene, person).send(Server.invitations.accept(code)))
      is_current = not has_first_link or not @has_new_link[Int(side)]
      expect has_joined == (is_current and (@sides[Int(person)] else side) == side)
      if has_joined { @sides[Int(person)] = side }
    }
    :remove(person) => if @sides[Int(person)].take() is some(side) {
      family = scene.family(side.family)
      member =
        family.members.first_where(it => it.name == person.called) else panic("they're in it")
      scene.ann.send(Server.families.remove_member(scene.id, family.id, member.id))
      @has_new_link[Int(side)] = true
      @lapse(person)
    }
    :assign(i, side) => {
      family_id = side.map(it => scene.family(it.family).id)
      is_given = accepts(() => scene.ann.send(Server.sections.assign(scene.id, gaps[i], family_id)))
      expect is_given == (@holders[i] == side or not @crossings.has(gaps[i]))
      if is_given { @holders[i] = side }
    }
    :share_out => {
      scene.ann.send(Server.sections.share_out(scene.id))
      for i, gap in gaps {
        if not @crossings.has(gap) { @holders[i] = even_holders[i] }
      }
    }
    :crash => {
      kill()
      start([])
    }
  }

  @lapse(none)
}

fn Model.compare(self, scene: TestKolam) {
  kolam = scene.shown()
  expect kolam.crossings == @crossings
  for side in Side.all {
    family = kolam.families[Int(side)]
    members = Person.all.filter(person => @sides[Int(person)] == side)
    expect family.members.map(it => it.name).sorted() == members.map(it => Text(it.called))
    expect gaps.map(gap => family.section.has(gap)) == @holders.map(holder => holder == side)
  }

  for person in Person.all {
    may_look = accepts(() => _ = client(scene, person).send(Server.saving.history(scene.id)))
    expect may_look == (@sides[Int(person)] is not none)
  }

  saves = scene.ann.send(Server.saving.history(scene.id))
  expect saves.map(it => {
    names = it.agreed.map(by => " {by.person} {by.family}").join("")
    remark = it.took_back.map(by => Text(" took back {by.person} {by.family}")) else names
    Text("{it.person} {it.family} {it.changes.size} {it.outcome.before} {it.outcome.after}{remark}")
  }) == @story

  @compare_proposals(scene, kolam.proposals)
}

fn Model.compare_proposals(self, scene: TestKolam, shown: [ShownProposal]) {
  open = @sent.filter(it => it.ending is none)
  expect shown.map(it => (it.id, it.changes)) == open.map(it => (it.id, it.changes))
  for i, sent in open {
    expect shown[i].outcome.after == count_of(with_changes(@crossings, sent.changes))
    expect shown[i].needs.filter(it => it.agreed_by is none).map(it => it.family)
      == Side.all.filter(side => sent.awaits(side)).map(side => Text(side.family))
    expect shown[i].person == sent.sender.0.called
    expect shown[i].needs.filter_map(it => it.agreed_by).sorted()
      == sent.agreed.map(it => Text(it.0.called)).sorted()
  }

  for person in Person.all {
    side = @sides[Int(person)] else continue
    member = client(scene, person)
    expect member.send(Server.kolams.list())[0].is_awaited == open.any(it => it.awaits(side))
    ending = member.send(Server.kolams.show(scene.id)).my_last_ending.map(it => match it {
      :saved => Text("saved")
      :lapsed(_) => Text("lapsed")
      :refused(name, _) | :called_off(name) => copy name
    })

    expect ending == @sent.last_where(it => it.sender.1 == side)?.ending
  }
}

fn new_scene() -> TestKolam {
  ann = joined("ann", called: "Ann")
  started_by(ann, Person.all.map(person => joined(person.name, called: "Ann")), small_grid)
}

fn client(scene: TestKolam, person: Person) -> TestClient { scene.members[Int(person)] }

// A broken rule isn't a refusal, since the server should have seen it coming.
fn accepts(call: fn() fails calls.CallError) -> Bool {
  call() catch refusal {
    expect refusal.kind is :invalid | :forbidden | :not_found
    return false
  }

  true
}

fn play_on_both(steps: [Step]) {
  play(() => {
    scene = new_scene()
    first_codes = Side.all.map(side => scene.code_of(side.family))
    var model = Model {}
    for step in steps {
      model.play(scene, first_codes, step)
      model.compare(scene)
    }
  })
}

test "the server agrees with a plain model" (steps: Steps) with scenarios {
  set_time_limit(5m)
  play_on_both(steps)
}

data Round { sender: Person, pick: u8, meanwhile: Step, answerer: Person }
type Rounds = List<Round> where it.size <= 10

// Left to chance, few steps would come while a proposal is open.
test "it agrees too when each step comes between a proposal and an answer" (rounds: Rounds)
    with scenarios {
  set_time_limit(5m)
  play_on_both(rounds.flat_map(it => {
    steps: List<Step> = [
      :propose_well(it.sender, it.pick),
      it.meanwhile,
      :agree_if_awaited(it.answerer),
    ]
    steps
  }))
}

data Regret { person: Person, drawn: Gaps, meanwhile: Step, pick: u8 }
type Regrets = List<Regret> where it.size <= 10

// Left to chance, few families would have a save to take back.
test "it agrees too when each step comes between a save and a take-back" (regrets: Regrets)
    with scenarios {
  set_time_limit(5m)
  play_on_both(regrets.flat_map(it => {
    steps: List<Step> = [
      :flip_own(it.person, it.drawn),
      it.meanwhile,
      :take_back_own(it.person, it.pick),
    ]
    steps
  }))
}
