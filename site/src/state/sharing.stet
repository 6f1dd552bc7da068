// A link carries a whole board after its "#".
import browser
import router
import widgets/toasts
import ../rules/layout
import ./bench

pub fn copy_link() {
  text = layout.write(bench.resting) else panic("nobody is holding a resting band")
  if await Clipboard.write("{window.location.origin}{window.location.pathname}#{text}") {
    toasts.show("Copied a link to this board.", kind: :success)
  } else {
    toasts.show("This browser wouldn't copy the link.", kind: :error)
  }
}

task open_link {
  restart on router.fragment()

  text = router.fragment()
  if text.is_empty() { return }
  await until not bench.is_held

  if layout.read(text) is some(board) {
    bench.open(board)
  } else {
    toasts.show("That link's board is damaged, so it wasn't opened.", kind: :warning)
  }

  // Otherwise a reload would open the link again, over whatever the player has made since.
  router.replace("#")
}
