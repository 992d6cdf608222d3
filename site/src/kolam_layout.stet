// What a kolam's screens share.
import router
import ../../share/points { Point, original }
import ../../src/families { ShownFamily }
import ../../src/kolams { ShownKolam }
import ./kolam_menu { KolamMenu }
import ./layout { Shell }

pub view KolamLayout(id: Text, children: view()) at "/kolams/{id}" in Shell {
  live kolam = await Server.kolams.show(id)
  live screen = router.segments().get(2) else ""

  <title>{@kolam.title}</title>
  <main class="flow kolam">
    <header class="kolam-header">
      <hgroup>
        <h1>{@kolam.title}</h1>
        <p>"{@kolam.grid.summary()} · Organized by {@kolam.organizer}"</p>
      </hgroup>
      <nav aria-label="This kolam">
        <a href="/kolams/{id}" aria-current={if @screen == "" { "page" }}>
          "Draw"
        </a>
        <a href="/kolams/{id}/families" aria-current={if @screen == "families" { "page" }}>
          "Families"
        </a>
        <a href="/kolams/{id}/history" aria-current={if @screen == "history" { "page" }}>
          "History"
        </a>
      </nav>
      <KolamMenu id={id} kolam={@kolam}/>
    </header>
    children()
  </main>
}

pub fn my_family(kolam: ShownKolam) -> ShownFamily? {
  kolam.families.first_where(family => kolam.my_family_id == family.id)
}

// The family whose section has this gap, or has it as a copy.
pub fn holder_of(kolam: ShownKolam, gap: Point) -> ShownFamily? {
  kolam.families.first_where(family => family.section.has(original(kolam.grid.symmetry, gap)))
}

pub fn whose(kolam: ShownKolam, gap: Point) -> Text {
  family = holder_of(kolam, gap) else return "That gap hasn't been given to a family yet."
  if kolam.my_family_id == family.id {
    "That gap is yours."
  } else {
    "That gap is for {family.name}."
  }
}
