// What becomes of a change that someone has tried. It's laid over whatever has been saved
// meanwhile, and it stays in their draft until one of these happens:
// - The saved drawing has it, whoever saved it, or they press its gap again (`settle`).
// - Its gap is no longer their family's, and it's dropped with a notice (`settle`).
// - They discard it, send it in a proposal, or cancel the proposal that it was borrowed for.
// - They agree to leave the screen.
import router
import widgets/toasts
import ../../share/drawing { Change, Drawing }
import ../../share/outcome { Outcome }
import ../../share/points { Point }
import ../../src/saving

// A change `is_borrowed` if its gap wasn't the family's when it was pressed for this proposal.
data Tried { change: Change, is_borrowed: Bool }

type Fate = unsaved | as_saved | dropped

pub helper draft_over(id: Text, saved: Drawing, section: List<Point>, is_in_family: Bool) {
  var tried: List<Tried> = []
  var wants_to_propose = false
  var dropped_count = 0  // since the notice was last dismissed

  pub live is_proposing = @wants_to_propose and is_in_family
  pub live is_saving = not Server.saving.save.pending.is_empty()
  pub live has_notice = @dropped_count > 0
  pub live unsaved = @tried.map(it => it.change).filter(change => fate_of(change) is :unsaved)

  // A proposal may have any family's gaps.
  fn fate_of(change: Change) -> Fate {
    if saved.choice_at(change.gap) == change.choice { return :as_saved }
    if @is_proposing or section.has(change.gap) { :unsaved } else { :dropped }
  }

  // Keeps only the unsaved changes, or one that has been saved would come back if a relative later
  // reversed it. This waits for a save that's on its way, since until then a change that matches
  // the saved drawing may be reversing that save, and one that looks dropped may have been saved.
  fn settle() {
    if @is_saving or @tried.size == @unsaved.size { return }
    @dropped_count += @tried.count(it => fate_of(it.change) is :dropped)
    @tried = @tried.filter(it => fate_of(it.change) is :unsaved)
  }

  task keep_settled {
    restart on @unsaved, @is_saving
    settle()
  }

  pub fn add(change: Change) {
    others = @tried.filter(it => it.change.gap != change.gap)
    @tried = others + [Tried { change, is_borrowed: not section.has(change.gap) }]
  }

  pub fn save(shown: Outcome) {
    dismiss_notice()
    await Server.saving.save(id, @unsaved, shown)
  }

  pub fn discard() {
    dismiss_notice()
    @tried = []
  }

  pub fn start_proposing() { @wants_to_propose = true }

  // The borrowed changes go without a notice, unless their gaps have become the family's. A change
  // whose gap was handed over during the proposal is dropped now.
  pub fn stop_proposing() {
    kept = @tried.filter(it => not it.is_borrowed or section.has(it.change.gap))
    @tried = kept.map(it => Tried { ..it, is_borrowed: false })
    @wants_to_propose = false
    settle()
  }

  // Other gaps may have been pressed while these were on their way.
  pub fn forget_sent(sent: List<Change>) {
    @tried.retain(it => not sent.has(it.change))
    stop_proposing()
  }

  pub fn dismiss_notice() { @dropped_count = 0 }

  // The toast goes whenever this stops.
  task tell_of_dropped {
    run while @has_notice
    restart on @dropped_count
    notice = describe_dropped(@dropped_count)
    _ = await toasts.show_with_button(notice, "OK", kind: :warning, duration: 0s)
    dismiss_notice()
  }

  task ask_before_leaving {
    run while not @tried.is_empty()
    await router.ask_before_leaving("Leave without saving your changes?")
  }
}

fn describe_dropped(count: Int) -> Text {
  if count == 1 {
    "1 unsaved change was dropped, because its gap is no longer your family's."
  } else {
    "{count} unsaved changes were dropped, because their gaps are no longer your family's."
  }
}
