// A dialog that may not fit a small screen. It opens at its top, where a plain one would scroll
// down to the control that has the focus.
import browser
import widgets/dialog

pub view TallDialog(on.close, children: view(), ...dialog) {
  <dialog.Dialog on.close={on.close()} on.mount={await scroll_to_top(element)} ...>
    children()
  </dialog.Dialog>
}

// The focus moves after the dialog is drawn, and before the next frame.
fn scroll_to_top(element: HTMLElement) {
  _ = await Window.next_frame()
  element.scroll_top = 0.0
}
