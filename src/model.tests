// Plays generated steps on the server and on a plain model of NOTES.md's rules, and compares them.
import calls
import server/scenarios { kill, start }
import ../share/drawing { Change, Drawing }
import ../share/loops { count_by_algebra }
import ../share/outcome { Outcome }
import ../share/points { Point, at }
import ./families
import ./invitations
import ./main { play }
import ./saving
import ./sections
import ./street { Street, new_street, small_grid }

type Person = bo | cy

table Side | family: Str {
  iyer     | "Iyer"
  rao      | "Rao"
}

const gaps: List<Point> = [
  at(-1, -2), at(-2, -1), at(0, -1), at(-1, 0), at(-2, 1), at(0, 1), at(-1, 2),
]

type Gap = Int where 0 <= it < 7
type Gaps = one(Gap) | two(Gap, Gap)

fn Gaps.list(self) -> List<Gap> {
  match self {
    :one(gap) => [gap]
    :two(first, second) => [first, second]
  }
}

// A person's screen shows the kolam as it was when they last looked.
type Step =
  | look(Person)
  | flip(Person, Gaps)
  | flip_own(Person, Gaps)
  | leave(Person)
  | join(Person, Side, has_first_link: Bool)
  | remove(Person)
  | assign(Gap, Side?)
  | share_out
  | crash

type Steps = List<Step> where it.size <= 24

const even_holders: List<Side?> = [:iyer, :iyer, :iyer, :rao, :rao, :rao, :rao]

// The kolam starts as rings, so each crossing is some family's work.
data Model {
  crossings: List<Point> = [],
  screens: List<List<Point>> = [[], []],
  sides: List<Side?> = [:iyer, :rao],
  holders: List<Side?> = even_holders,
  crossed_by: Map<Point, Side?> = Map(),
  has_new_link: List<Bool> = [false, false],
  story: List<Text> = [],
}

fn count_of(crossings: [Point]) -> Int { count_by_algebra(Drawing(small_grid, crossings)) }

fn with_changes(crossings: [Point], changes: [Change]) -> List<Point> {
  gaps.filter(
    gap => changes.last_where(it => it.gap == gap).map(it => it.choice is :cross)
      else crossings.has(gap)
  )
}

fn Model.flip(edit self, street: Street, person: Person, picked: [Gap]) {
  screen = copy @screens[Int(person)]
  changes = picked.map(i => Change {
    gap: gaps[i],
    choice: if screen.has(gaps[i]) { :turn } else { :cross },
  })

  shown = Outcome { before: count_of(screen), after: count_of(with_changes(screen, changes)) }
  is_saved =
    accepts(() => street.client(person).send(Server.saving.save(street.id, changes, shown)))

  side = @sides[Int(person)]
  wanted = with_changes(@crossings, changes)
  (from, to) = (count_of(@crossings), count_of(wanted))
  is_theirs = side is not none and picked.all(i => @holders[i] == side)
  keeps_promise =
    to < from or (shown.after >= shown.before and to - from <= shown.after - shown.before)
  is_harmless = wanted == @crossings or (keeps_promise and (from > 1 or to == 1))
  expect is_saved == (is_theirs and is_harmless)
  if is_saved and wanted != @crossings {
    changed = gaps.filter(gap => wanted.has(gap) != @crossings.has(gap))
    for gap in changed {
      // Whatever has happened to the sections, no save undoes another family's work.
      expect wanted.has(gap) or @crossed_by[gap] == side
      @crossed_by[gap] = side
    }

    @story.insert(0, "{person.name} {side?.family else ""} {changed.size} {from} {to}")
    (@crossings, @screens[Int(person)]) = (copy wanted, wanted)
  }
}

fn Model.play(edit self, street: Street, first_codes: [Text], step: Step) {
  match step {
    :look(person) => @screens[Int(person)] = copy @crossings
    :flip(person, picked) => @flip(street, person, picked.list())
    :flip_own(person, picked) => {
      own = gaps.filter_map(gap => gaps.find(gap)).filter(i => @holders[i] == @sides[Int(person)])
      if not own.is_empty() {
        @flip(street, person, picked.list().map(i => Gap(own[i % own.size])))
      }
    }
    :leave(person) => {
      has_left = accepts(() => street.client(person).send(Server.invitations.leave(street.id)))
      expect has_left == (@sides[Int(person)].take() is not none)
    }
    :join(person, side, has_first_link) => {
      code = if has_first_link { copy first_codes[Int(side)] } else { street.code_of(side.family) }
      has_joined = accepts(() => street.client(person).send(Server.invitations.accept(code)))
      is_current = not has_first_link or not @has_new_link[Int(side)]
      expect has_joined == (is_current and (@sides[Int(person)] else side) == side)
      if has_joined { @sides[Int(person)] = side }
    }
    :remove(person) => if @sides[Int(person)].take() is some(side) {
      family = street.family(side.family)
      member = family.members.first_where(it => it.name == person.name) else panic("they're in it")
      street.ann.send(Server.families.remove_member(street.id, family.id, member.id))
      @has_new_link[Int(side)] = true
    }
    :assign(i, side) => {
      family_id = side.map(it => street.family(it.family).id)
      is_given =
        accepts(() => street.ann.send(Server.sections.assign(street.id, gaps[i], family_id)))
      expect is_given == (@holders[i] == side or not @crossings.has(gaps[i]))
      if is_given { @holders[i] = side }
    }
    :share_out => {
      street.ann.send(Server.sections.share_out(street.id))
      for i, gap in gaps {
        if not @crossings.has(gap) { @holders[i] = even_holders[i] }
      }
    }
    :crash => {
      kill()
      start([])
    }
  }
}

fn Model.compare(self, street: Street) {
  kolam = street.shown()
  expect kolam.crossings == @crossings
  for side in Side.all {
    family = kolam.families[Int(side)]
    members = Person.all.filter(person => @sides[Int(person)] == side)
    expect family.members.map(it => it.name).sorted() == members.map(it => Text(it.name))
    expect gaps.map(gap => family.section.has(gap)) == @holders.map(holder => holder == side)
  }

  for person in Person.all {
    may_look = accepts(() => _ = street.client(person).send(Server.saving.history(street.id)))
    expect may_look == (@sides[Int(person)] is not none)
  }

  saves = street.ann.send(Server.saving.history(street.id))
  expect saves.map(
    it => "{it.person} {it.family} {it.changes.size} {it.outcome.before} {it.outcome.after}"
  ) == @story
}

fn Street.client(self, person: Person) -> scenarios.TestClient {
  if person is :bo { @bo } else { @cy }
}

// A broken rule isn't a refusal, since the server should have seen it coming.
fn accepts(call: fn() fails calls.CallError) -> Bool {
  call() catch refusal {
    expect refusal.kind is :invalid | :forbidden | :not_found
    return false
  }

  true
}

test "the server agrees with a plain model" (steps: Steps) with scenarios {
  set_time_limit(5m)
  play(() => {
    street = new_street()
    first_codes = Side.all.map(side => street.code_of(side.family))
    var model = Model {}
    for step in steps {
      model.play(street, first_codes, step)
      model.compare(street)
    }
  })
}
