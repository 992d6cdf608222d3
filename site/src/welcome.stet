// What a visitor sees: what the puzzle is, and the way in.
import router
import ../../share/drawing { Drawing }
import ../../share/grid { Grid }
import ../../share/points { Point }
import ./picture { Picture }
import ./sign_in { SignInForm }

const sample_grid = Grid { shape: :diamond, columns: 9, rows: 9, symmetry: :quarter_turn }

const sample_crossings: List<Point> = [
  (-2, -5), (-3, -4), (-1, -4), (-4, -3), (-2, -3), (-5, -2), (-1, -2), (-6, -1), (-4, -1),
  (-2, -1), (-7, 0), (-5, 0), (-3, 0), (-1, 0),
].map(((x, y)) => Point { x, y })

pub view Welcome() {
  <main class="flow welcome">
    <div class="workspace">
      <div class="stack">
        <h1>"One Line Around the Dots"</h1>
        <p>
          "A kolam is drawn at the doorstep, in one line that weaves around a grid of dots. Here, the whole street draws one together."
        </p>
        <Picture drawing={Drawing(sample_grid, sample_crossings)}/>
      </div>
      <div class="stack">
        if router.segments().first() == "join" {
          <p class="alert">
            "You're invited to a kolam. Sign in or create an account to join your family."
          </p>
        }
        <SignInForm/>
        <ol class="how">
          <li>
            <strong>"Each family gets a section."</strong>
            " It's copied round the kolam, so the whole stays symmetrical."
          </li>
          <li>
            <strong>"Cross, or turn away."</strong>
            " Between each two dots, you choose what the line does."
          </li>
          <li>
            <strong>"Join the loops."</strong>
            " Each has its own color, until just one white line is left."
          </li>
        </ol>
      </div>
    </div>
  </main>
}
