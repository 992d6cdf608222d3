// Starting a kolam, with a preview of it.
import icons { Icon }
import router
import widgets/combobox
import ../../share/grid { DotCount, Grid, Shape, Symmetry, grid_problem, most_dots_across }
import ../../share/loops { count_loops }
import ../../share/points { dots, originals }
import ../../share/starts { Start, starting_drawing }
import ../../src/families { FamilyName }
import ../../src/kolams
import ./layout { Field, Shell }
import ./picture { Picture }

// What the form has been set to. A shape or a symmetry that needs an odd square goes by `side`.
data Plan {
  shape: Shape = :diamond,
  symmetry: Symmetry = :quarter_turn,
  side: DotCount = 9,
  columns: DotCount = 7,
  rows: DotCount = 7,
}

fn Plan.is_odd_square(self) -> Bool { @shape is :diamond or @symmetry is :quarter_turn }

fn Plan.size(self) -> (DotCount, DotCount) {
  if @is_odd_square() { (@side, @side) } else { (@columns, @rows) }
}

fn Plan.problem(self) -> Str? { grid_problem(@shape, @size().0, @size().1, @symmetry) }

fn Plan.grid(self) -> Grid? {
  if @problem() is not none { return none }
  Grid { shape: @shape, columns: @size().0, rows: @size().1, symmetry: @symmetry }
}

view NewKolamScreen() at "/new" in Shell {
  var plan = Plan {}
  var family_chips: List<combobox.Option> = []
  var is_woven = true
  var seed: u16 = 1
  live start: Start = if @is_woven { :woven(@seed) } else { :rings }

  fn create(title: kolams.Title, family_names: List<FamilyName>) {
    grid = @plan.grid() else return
    id = await Server.kolams.create(title, grid, @start, family_names)
    router.push("/kolams/{id}/families")
  }

  <title>"Start a kolam"</title>
  <main class="flow">
    <hgroup>
      <h1>"Start a kolam"</h1>
      <p>
        "The dots and the symmetry are fixed once it starts. You can change the families later."
      </p>
    </hgroup>
    <div class="workspace">
      <figure class="preview">
        if @plan.grid() is some(grid) {
          <Preview grid={grid} start={@start}/>
        } else {
          <p class="alert warning" role="status">{@plan.problem() else ""}</p>
        }
      </figure>
      // allow(unchecked-edit): this only adds a kolam, and none of its fields is a saved value.
      <form on.submit={await create(form)}>
        <Field
          label="Title"
          name="title"
          placeholder="Pongal on Temple Street"
          required
          autocomplete="off"
        />
        <GridFields plan={edit @plan}/>
        <div class="row">
          <div class="segmented" role="group" aria-label="Begin with">
            <button type="button" aria-pressed={@is_woven} on.click={@is_woven = true}>
              "A tangle"
            </button>
            <button type="button" aria-pressed={not @is_woven} on.click={@is_woven = false}>
              "Plain rings"
            </button>
          </div>
          if @is_woven {
            <button type="button" class="ghost" on.click={@seed = u16.wrap(Random.below(65_536))}>
              <Icon name={icons.shuffle}/>"Shuffle"
            </button>
          }
        </div>
        <div class="stack family-names">
          <label for="family-names">"Families"</label>
          <combobox.MultiSelect
            id="family-names"
            name="family_names"
            placeholder="Iyer, Rao, No. 12"
            allows_custom={true}
            options={[]}
            chosen={@family_chips}
            on.change={@family_chips = value}
          />
          <small class="muted">"Put a comma after each. They all get even shares."</small>
        </div>
        <button class="primary" disabled={@plan.grid() is none}>"Lay the dots"</button>
      </form>
    </div>
  </main>
}

view Preview(grid: Grid, start: Start) {
  live drawing = starting_drawing(grid, start)

  <Picture drawing={@drawing}/>
  <figcaption class="muted">
    "{dots(grid).size} dots, {count_loops(@drawing)} loops, and {originals(grid).size} choices to share out"
  </figcaption>
}

view GridFields(edit plan: Plan) {
  <div class="segmented" role="group" aria-label="Shape">
    for shape in Shape.all {
      <button type="button" aria-pressed={@plan.shape == shape} on.click={@plan.shape = shape}>
        {shape.label}
      </button>
    }
  </div>
  <label>
    "Symmetry"
    <select aria-label="Symmetry" value={edit @plan.symmetry}>
      for symmetry in Symmetry.all { <option value={symmetry.name}>{symmetry.label}</option> }
    </select>
    <small>"{@plan.symmetry.description}."</small>
  </label>
  if @plan.is_odd_square() {
    <DotSlider label="Dots each way" step={2} count={edit @plan.side}/>
  } else {
    <DotSlider label="Dots across" step={1} count={edit @plan.columns}/>
    <DotSlider label="Dots down" step={1} count={edit @plan.rows}/>
  }
}

view DotSlider(label: Str, step: Int, edit count: DotCount) {
  <label>
    "{label}: {@count}"
    <input
      type="range"
      aria-label={label}
      min="3"
      max={most_dots_across}
      step={step}
      value={edit @count}
    />
  </label>
}
