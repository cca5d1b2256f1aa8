// The page's address follows the crystal, so a reload keeps it and a link shares it.
import browser
import router
import widgets/toasts
import ./bench
import ./crystal/code

var has_opened = false

task follow_crystal {
  restart on bench.crystal

  // The address that the page opened with stays until the crystal changes.
  if not replace(edit @has_opened, true) { return }

  // Browsers limit how often the address may change, so this waits for a lull in the changes.
  await sleep(300ms)
  update_address()
}

task report_bad_link {
  if router.query("crystal") is some(text) and code.parse(text) is none {
    toasts.show("That link's crystal couldn't be read, so here's fluorite.", kind: :warning)
  }
}

fn update_address() { router.replace("?crystal={code.write(bench.crystal)}") }

pub action copy_link() {
  skip if running

  update_address()
  if await Clipboard.write(window.origin + router.url) {
    toasts.show("Copied a link to this crystal.")
  } else {
    toasts.show("This browser wouldn't copy it. The link is in the address bar.", kind: :warning)
  }
}
