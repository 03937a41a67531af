// A slider that also says when a sweep ends.

// A sweep lasts until the pointer or the key is let go. `change` alone can't tell: it comes with
// each repeat of a held key, and doesn't come after a drag that ends where it began.
pub view Slider(on.let_go, ...input) {
  var is_key_down = false

  // By the time that this one loses the focus, another slider's sweep may have begun.
  var is_sweeping = false

  fn let_go() {
    if @is_sweeping { on.let_go() }
    @is_key_down = false
    @is_sweeping = false
  }

  <input
    type="range"
    on.input={@is_sweeping = true}
    on.change={if not @is_key_down { let_go() }}
    on.keydown={@is_key_down = true}
    on.keyup={let_go()}
    on.pointerup={let_go()}
    on.pointercancel={let_go()}
    on.blur={let_go()}
    ...
  />
}
