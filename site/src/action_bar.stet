// What the Draw and History screens' bars share.
import widgets/toasts

// The bar that says what's waiting to be done, and has the buttons for it as its `children`. On a
// phone it stays at the foot of the window.
pub view ActionBar(title: Str, detail: Str, is_idle: Bool = false, children: view(), ...div) {
  <div class="action-bar" class.idle={is_idle} ...>
    <p role={if not is_idle { "status" }}>
      <strong>{title}</strong><small>{detail}</small>
    </p>
    children()
  </div>
}

// How many `ToastsOverBar` are drawn. One screen's may come before the last one's has gone.
var lifts = 0

// While this is drawn, a phone shows its toasts above the bar's place.
pub view ToastsOverBar() {
  task lift {
    @lifts += 1
    _lifted = on_exit(() => @lifts -= 1)
    await sleep(forever)
  }
}

pub view Toasts() { <toasts.ToastList class.over-bar={@lifts > 0}/> }
