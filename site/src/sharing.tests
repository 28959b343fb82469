import test_tabs { open_tab }
import ./looking { open_studio, press, slide }

with test_tabs

// The address of the first design with 33 mm of slippage.
fn shared_address() -> Text {
  sender = open_tab("/", browser: "sender")
  slide(sender, "Slippage", 33)
  press(sender, "Copy link")
  link = sender.copied() else panic("nothing was copied")
  "/#{link.cut('#').1 else ""}"
}

test "a link opens its design once, and later changes outlast a reload" {
  tab = open_tab(shared_address())
  expect tab.value("Slippage") == "33"
  slide(tab, "Slippage", 5)
  tab.reload()
  expect tab.value("Slippage") == "5" and not tab.is_visible("Keep mine")
}

test "a link asks before it replaces someone's own design" {
  address = shared_address()
  tab = open_studio()
  slide(tab, "Slippage", 5)
  tab.visit(address)
  press(tab, "Keep mine")
  expect tab.value("Slippage") == "5"
  tab.visit(address)
  press(tab, "Open it")
  expect tab.value("Slippage") == "33"
}

test "a link that was cut short changes nothing" {
  tab = open_tab(shared_address().first_bytes(101))
  expect tab.is_visible("That link is damaged, so its design couldn't be opened.")
  expect tab.value("Slippage") == "14"
}
