// The title, links and menu that go around a kolam's screens.
import router
import ../../src/kolams
import ./kolam_menu { KolamMenu }
import ./layout { Shell }

pub view KolamLayout(id: Text, children: view()) at "/kolams/{id}" in Shell {
  live kolam = await Server.kolams.show(id)
  live screen = router.segments().get(2) else ""

  <title>{@kolam.title}</title>
  <main class="flow kolam">
    <header class="kolam-header">
      <hgroup>
        <h1>{@kolam.title}</h1>
        <p>"{@kolam.grid.summary()} · Organized by {@kolam.organizer}"</p>
      </hgroup>
      <nav aria-label="This kolam">
        <a href="/kolams/{id}" aria-current={if @screen == "" { "page" }}>
          "Draw"
        </a>
        <a href="/kolams/{id}/families" aria-current={if @screen == "families" { "page" }}>
          "Families"
        </a>
        <a href="/kolams/{id}/history" aria-current={if @screen == "history" { "page" }}>
          "History"
        </a>
      </nav>
      <KolamMenu id={id} kolam={@kolam}/>
    </header>
    children()
  </main>
}
