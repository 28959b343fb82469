// A link carries a whole design after its #, which is never sent to a server.
import browser
import codec
import json
import router
import widgets/toasts
import ./rules/designs { Design }
import ./studio

const marker = "design="

pub action copy_link() {
  skip if running

  code = codec.base64(json.encode(studio.design))
  if await Clipboard.write("{window.location.origin}{window.location.pathname}#{marker}{code}") {
    toasts.show("A link to this design has been copied.", kind: :success)
  } else {
    toasts.show("This browser wouldn't copy the link.", kind: :error)
  }
}

live fragment = router.fragment()

// Following a link within the page counts as a move through the browser's history, as Back does,
// and so declines any question that's open. That may be this very link's, with no change of
// fragment.
var moves = 0

task count_moves {
  loop {
    await Window.wait_for(["popstate"])
    @moves += 1
  }
}

task open_link {
  restart on @fragment, @moves

  code = @fragment.strip_prefix(marker) else return

  // The move has to be over first, or it would decline the link's own question.
  await sleep(0s)
  await wait_for_crash_recovery()
  if design_in(code) is some(design) {
    await studio.open(design, "Open the design in this link?")
  } else {
    toasts.show("That link is damaged, so its design couldn't be opened.", kind: :error)
  }

  // Otherwise a reload would bring the link's design back over any later changes.
  router.replace("#")
}

// What a crash took is put back a moment after the page opens, and would replace a link's design.
// So this reads a file that it has no use for, since the read waits its turn behind that recovery.
// Nothing in Stet promises this order. test/crash.py guards it, and fails if it ever changes.
fn wait_for_crash_recovery() { _ = await Storage.get_file("design") }

fn design_in(code: Str) -> Design? {
  bytes = try codec.from_base64(code)
  json.try_decode<Design>(try bytes.utf8())
}
