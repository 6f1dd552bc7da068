// A link carries a whole board, and any song, after its "#".
import browser
import router
import widgets/toasts
import ../rules/link
import ./bench
import ./changes

pub live subject = if bench.song.steps.is_empty() { "board" } else { "song" }

pub fn copy_link() {
  text = link.write(bench.own_board, bench.song) else panic("nobody is holding a resting band")
  if await Clipboard.write("{window.location.origin}{window.location.pathname}#{text}") {
    toasts.show("Copied a link to this {@subject}.", kind: :success)
  } else {
    toasts.show("This browser wouldn't copy the link.", kind: :error)
  }
}

task open_link {
  restart on router.fragment()

  text = router.fragment()
  if text.is_empty() { return }
  await until not changes.is_held

  if link.read(text) is some(shared) {
    changes.open(shared.board, song: shared.song)
  } else {
    part = if text.starts_with(link.song_prefix) { "song" } else { "board" }
    toasts.show("That link's {part} is damaged, so it wasn't opened.", kind: :warning)
  }

  // Otherwise a reload would open the link again, over whatever the player has made since.
  router.replace("#")
}
