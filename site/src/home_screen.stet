// The kolams that someone organizes or draws in.
import ../../share/drawing { Drawing }
import ../../share/loops { count_loops }
import ../../src/kolams
import ./layout { Shell }
import ./picture { Picture, describe_count }

view HomeScreen() at "/" in Shell {
  live listed = await Server.kolams.list()

  <main class="flow">
    <header><h1>"Your kolams"</h1></header>
    if @listed.is_empty() { <div class="empty"><h2>"No kolams yet"</h2></div> }
    <ul class="kolam-cards">
      for kolam in @listed { <KolamCard kolam={kolam}/> }
    </ul>
  </main>
}

view KolamCard(kolam: kolams.ListedKolam) {
  live drawing = Drawing(kolam.grid, kolam.crossings)
  live loops = count_loops(@drawing)

  <li>
    <a href="/kolams/{kolam.id}">
      <Picture drawing={@drawing}/>
      <div>
        <h2>{kolam.title}</h2>
        <span class="badge" class.success={@loops == 1}>{describe_count(@loops)}</span>
        <p class="muted">{kolam.grid.summary()}</p>
      </div>
    </a>
  </li>
}
