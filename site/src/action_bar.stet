// The bar that says what's waiting to be done, and has the buttons for it as its `children`. On a
// phone it stays at the foot of the window.
pub view ActionBar(title: Str, detail: Str, is_idle: Bool = false, children: view(), ...div) {
  <div class="action-bar" class.idle={is_idle} ...>
    <p role={if not is_idle { "status" }}>
      <strong>{title}</strong><small>{detail}</small>
    </p>
    children()
  </div>
}
