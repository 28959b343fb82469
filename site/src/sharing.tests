import test_tabs { BrowserTab, css, open_tab, wait }
import ./rules/designs { Design }
import ./rules/presets { Preset }
import ./rules/samples { fringed_garden, lopsided, text_with_drawing, text_with_setting }
import ./testing/driving {
  copy_address, follow_link, follow_link_to_text, open_design, open_studio, press,
  save_in_another_tab, slide, start_from,
}
import ./testing/page_reading { plan_size, saved_design }

with test_tabs

// The address of the first design with 33 mm of slippage.
fn shared_address() -> Text {
  sender = open_tab("/", browser: "sender")
  slide(sender, "Slippage", 33)
  copy_address(sender)
}

test "a link opens its design once, and later changes outlast a reload" {
  set_time_limit(120s)
  tab = open_tab(shared_address())
  expect tab.value("Slippage") == "33"
  slide(tab, "Slippage", 5)
  tab.reload()
  expect tab.value("Slippage") == "5" and not tab.is_visible("Keep mine")
}

test "a link asks before it replaces someone's own design" {
  set_time_limit(120s)
  address = shared_address()
  tab = open_studio()
  slide(tab, "Slippage", 5)
  tab.visit(address)
  press(tab, "Keep mine")
  expect tab.value("Slippage") == "5"
  tab.visit(address)
  press(tab, "Open it")
  expect tab.value("Slippage") == "33"
}

test "a link that was cut short changes nothing" {
  tab = open_tab(shared_address().first_bytes(101))
  expect tab.is_visible("That link is damaged, so its design couldn't be opened.")
  expect tab.value("Slippage") == "14"
}

test "a link whose drawing has a stray character changes nothing, and a sound one opens" {
  set_time_limit(120s)
  tab = open_design(Preset.scarf.design())
  follow_link_to_text(tab, text_with_drawing(["#x#", "..."]))
  expect tab.is_visible("That link is damaged, so its design couldn't be opened.")
  expect saved_design(tab) == Preset.scarf.design()

  follow_link_to_text(tab, text_with_drawing(["#o#", "..."]))
  expect saved_design(tab).map(design => design.pattern.stripes[2].tile().rows) == ["#o#", "..."]
}

test "a link with 31% take-up is damaged, and the open design stays" {
  set_time_limit(120s)
  tab = open_design(fringed_garden())
  follow_link_to_text(tab, text_with_setting(`"take_up":31`))
  expect tab.is_visible("That link is damaged, so its design couldn't be opened.")
  expect saved_design(tab) == fringed_garden()

  follow_link_to_text(tab, text_with_setting(`"take_up":30`))
  press(tab, "Open it")
  expect saved_design(tab)?.winding.take_up == 30
}

// Picks a preset from the menu, or else follows a link, and returns the design that's on offer.
fn offer(tab: BrowserTab, preset: Preset?) -> Design {
  if preset is some(chosen) {
    start_from(tab, chosen)
    return chosen.design()
  }

  tab.visit(shared_address())
  wait(100ms)
  Design { ..Preset.bukhara.design(), slip: 33 }
}

test "however another design is opened, the weaver's own is only replaced with their consent" {
  set_time_limit(240s)
  own = each(lopsided(), Design { ..Preset.scarf.design(), sett: 7 })
  preset: Preset? = each(none, Preset.bukhara, Preset.scarf)
  tab = open_design(own)
  _ = offer(tab, preset)
  expect saved_design(tab) == own
  press(tab, "Keep mine")
  expect saved_design(tab) == own

  offered = offer(tab, preset)
  press(tab, "Open it")
  expect saved_design(tab) == offered
  press(tab, "Undo")
  expect saved_design(tab) == own
}

const link_question = "Open the design in this link?"

fn has_ties(tab: BrowserTab, count: Int) -> Bool { plan_size(tab).ends_with(" · {count} ties") }

test "a link that's followed while a preset's question is open asks its own instead" {
  set_time_limit(240s)
  (answer, ties) = each(("Keep mine", 560), ("Open it", 78))
  tab = open_studio()
  press(tab, "Remove stripe 1")
  _ = offer(tab, Preset.sumba)
  expect tab.is_visible("Open the design “Sumba horns”?")
  follow_link(tab, Preset.scarf.design())
  expect tab.is_visible(link_question) and has_ties(tab, 560)
  press(tab, answer)
  expect has_ties(tab, ties) and tab.count(css("dialog")) == 0
}

type Question = preset | other_link | same_link | discarding | another_stripe

// Leaves one of the page's questions unanswered, over the weaver's own design.
fn raise(tab: BrowserTab, question: Question, linked: Design) {
  match question {
    :preset => _ = offer(tab, Preset.sumba)
    :other_link => follow_link(tab, Preset.sumba.design())
    :same_link => follow_link(tab, linked)
    :discarding | :another_stripe => {
      press(tab, "Draw your own")
      press(tab, "Clear")
      save_in_another_tab(tab, Design { ..Preset.silk.design(), sett: 7 })
      press(tab, if question == :discarding { "Cancel" } else { "Use this motif" })
    }
  }

  expect tab.count(css("dialog.confirm")) == 1
}

test "whatever question is open, a link declines it, and then asks its own" {
  set_time_limit(960s)
  (question, linked) = (each(Question.all), Preset.scarf.design())
  tab = open_design(lopsided())
  raise(tab, question, linked)
  own = saved_design(tab)
  follow_link(tab, linked)
  expect tab.is_visible(link_question) and saved_design(tab) == own
  wait(1s)
  press(tab, "Open it")
  expect saved_design(tab) == linked and tab.count(css("dialog.confirm")) == 0
  expect tab.count(css("#draft")) == Int(question is :discarding | :another_stripe)
}

test "Back declines a link's question, and doesn't ask it again" {
  set_time_limit(120s)
  tab = open_design(lopsided())
  follow_link(tab, Preset.scarf.design())
  expect tab.is_visible(link_question)
  tab.back()
  wait(1s)
  expect not tab.is_visible(link_question) and saved_design(tab) == lopsided()
}
