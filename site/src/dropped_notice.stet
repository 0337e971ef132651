// The notice that a new recipe has dropped the kept copies.
import widgets/toasts

// Only a toast that has a button can be taken down early.
pub action show(count: Int) {
  restart if running

  (copies, them) = (count.with_noun("copy", "copies"), if count == 1 { "it" } else { "them" })
  text = "The new recipe dropped {copies} fitted by hand. Undo brings {them} back."
  _ = await toasts.show_with_button(text, "OK", kind: :warning)
}

pub fn take_down() { show.stop() }
