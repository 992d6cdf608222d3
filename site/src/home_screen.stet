// The kolams that someone organizes or draws in.
import icons { Icon }
import ../../share/loops { count_loops }
import ../../src/kolams
import ./layout { Shell }
import ./picture { Picture, describe_count }
import ./shown_kolam { listed_drawing }

view HomeScreen() at "/" in Shell {
  live listed = await Server.kolams.list()

  <main class="flow">
    <header>
      <h1>"Your kolams"</h1>
      <a class="button primary" href="/new"><Icon name={icons.plus}/>"Start a kolam"</a>
    </header>
    if @listed.is_empty() {
      <div class="empty">
        <h2>"No kolams yet"</h2>
        <p>"To join one, open the link that its organizer sent your family. Or start your own."</p>
      </div>
    }
    <ul class="kolam-cards">
      for kolam in @listed { <KolamCard kolam={kolam}/> }
    </ul>
  </main>
}

view KolamCard(kolam: kolams.ListedKolam) {
  live drawing = listed_drawing(kolam)
  live loops = count_loops(@drawing)

  <li>
    <a href="/kolams/{kolam.id}">
      <Picture drawing={@drawing}/>
      <div>
        <h2>{kolam.title}</h2>
        <span class="badge" class.success={@loops == 1}>{describe_count(@loops)}</span>
        <p class="muted">{kolam.grid.summary()}</p>
        if kolam.is_awaited {
          <p class="status warning">"A proposal awaits your family"</p>
        }
      </div>
    </a>
  </li>
}
