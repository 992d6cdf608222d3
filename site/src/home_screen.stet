// The kolams that someone organizes or draws in.
import ../../src/kolams
import ./layout { Shell }

view HomeScreen() at "/" in Shell {
  live listed = await Server.kolams.list()

  <main class="flow">
    <header><h1>"Your kolams"</h1></header>
    if @listed.is_empty() { <div class="empty"><h2>"No kolams yet"</h2></div> }
    <ul class="kolam-cards">
      for kolam in @listed {
        <li><h2>{kolam.title}</h2><p class="muted">{kolam.grid.summary()}</p></li>
      }
    </ul>
  </main>
}
