// Who saved what, and the kolam as it was after each save. A family can take back its own.
import widgets/relative_time { RelativeTime }
import ../../share/paths { tiles_path }
import ../../share/replay { rewound, saves_at_a_time }
import ../../src/entries { ShownSave }
import ../../src/kolams
import ../../src/saving
import ./action_bar { ToastsOverBar }
import ./board { with_copies }
import ./kolam_layout { KolamLayout }
import ./kolam_menu { OnScreen }
import ./picture { Picture, describe_count }
import ./shown_kolam { saved_drawing }
import ./take_back_bar { TakeBackBar }

// A new save moves the others down the list, so the one that's being looked at goes by its id.
// Only one that's `chosen` can be taken back, so the button never moves on to a newer save.
type Stop = latest | after(id: Text) | chosen(id: Text) | earliest

// How many of the saves came after this stop.
fn Stop.saves_since(self, saves: [ShownSave]) -> Int {
  match self {
    :latest => 0
    :after(id) | :chosen(id) => saves.find_where(save => save.id == id) else saves.size
    :earliest => saves.size
  }
}

fn stop_at(saves: [ShownSave], saves_since: Int) -> Stop {
  if saves_since == 0 { return :latest }
  if saves.get(saves_since) is some(save) { :after(save.id) } else { :earliest }
}

view HistoryScreen(
  id: Text,
  edit count: Size = saves_at_a_time,
) at "/kolams/{id}/history" in KolamLayout {
  live kolam = await Server.kolams.show(id)
  live saves = await Server.saving.history(id, count: @count)
  var stop = Stop.latest
  live since = @stop.saves_since(@saves)
  live drawing = rewound(saved_drawing(@kolam), @saves[..@since].map(save => save.changes))
  live changed = (@saves.get(@since)?.changes else []).map(change => change.gap)

  <OnScreen drawing={@drawing}/>
  <ToastsOverBar/>  // One take-back's toast would cover the next one's button.
  <div class="workspace">
    <figure class="replayed">
      <Picture drawing={@drawing}>
        <path class="changed" d={tiles_path(with_copies(@kolam.grid, @changed))}/>
      </Picture>
      if not @saves.is_empty() {
        <figcaption class="row replay">
          <span class="muted">"Earlier"</span>
          <input
            type="range"
            aria-label="Replay the saves"
            min="0"
            max={@saves.size}
            value={@saves.size - @since}
            on.input={@stop = stop_at(@saves, @saves.size - value)}
          />
          <span class="muted">"Now"</span>
        </figcaption>
      }
    </figure>
    <div class="panel">
      <h2>"How it came together"</h2>
      if @saves.is_empty() { <p class="empty">"Nobody has saved a change yet."</p> }
      <ol class="saves">
        for i, save in @saves key save.id {
          is_ours = save.family_id is not none and save.family_id == @kolam.my_family_id
          <li>
            <SaveRow
              save={save}
              is_shown={i == @since}
              on.show={@stop = if is_ours { :chosen(save.id) } else { stop_at(@saves, i) }}
            />
            if is_ours and @stop == :chosen(save.id) {
              <TakeBackBar id={id} kolam={@kolam} save={save} on.done={@stop = :latest}/>
            }
          </li>
        }
      </ol>
      if @kolam.save_count > @count {
        <button on.click={@count += saves_at_a_time}>"Show earlier saves"</button>
      }
    </div>
  </div>
}

view SaveRow(save: ShownSave, is_shown: Bool, on.show) {
  live outcome = save.outcome

  <button class="plain" aria-pressed={is_shown} on.click={on.show()}>
    <span>
      <strong>"{save.person} for {save.family}"</strong>
      if not save.agreed.is_empty() {
        agreed = save.agreed.map(it => "{it.person} for {it.family}")
        <small class="agreed">"A proposal, agreed by {agreed.join(", ")}"</small>
      }
      if save.took_back is some(earlier) {
        <small class="took-back">
          "Took back {earlier.family}'s save, made by {earlier.person}"
        </small>
      }
      <small>
        "{save.changes.size.with_noun("change", "changes")} · "
        <RelativeTime at={save.at} is_past={true}/>
      </small>
    </span>
    <span class="badge" class.success={@outcome.after < @outcome.before}>
      "{@outcome.before} → {describe_count(@outcome.after)}"
    </span>
  </button>
}
