// A slider that also says when a sweep ends.
import browser

const moving_keys: List<Text> = [
  "ArrowLeft", "ArrowRight", "ArrowUp", "ArrowDown", "PageUp", "PageDown", "Home", "End",
]

// A key is known by its place, since on the number pad Shift can change its name while it's down.
type Hold = pointer(id: Int) | key(code: Text)

// A sweep lasts until the pointer and every key that moves the slider are let go. `change` alone
// can't tell: it comes with each repeat of a held key, and doesn't come after a drag that ends
// where it began.
pub view Slider(on.let_go, ...input) {
  var holds = Set<Hold>()

  // By the time that this one loses the focus, another slider's sweep may have begun.
  var is_sweeping = false

  fn press(event: PointerEvent) {
    if event.button != 0 { return }

    // A mouse moves the slider before it takes the focus, and another's sweep has to end first.
    if not event.touch { blur_other_field(event) }
    @holds.add(:pointer(event.id))
  }

  fn release(hold: Hold) {
    @holds.swap_remove(hold)
    if @holds.is_empty() { let_go() }
  }

  fn let_go() {
    if @is_sweeping { on.let_go() }
    @holds.clear()
    @is_sweeping = false
  }

  <input
    type="range"
    on.input={@is_sweeping = true}
    on.change={if @holds.is_empty() { let_go() }}
    on.keydown={if moving_keys.has(event.key) { @holds.add(:key(event.code)) }}
    on.keyup={release(:key(event.code))}
    on.pointerdown={press(event)}
    on.pointerup={release(:pointer(event.id))}
    on.pointercancel={let_go()}
    on.blur={let_go()}
    ...
  />
}

fn blur_other_field(event: PointerEvent) {
  focused = document.active_element?.as<HTMLInputElement>() else return
  pressed = browser.event_of(event.handle)?.target?.as<Node>()
  if not focused.is_same_node(pressed) { focused.blur() }
}
