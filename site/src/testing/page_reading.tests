// Reads the page's words, and what it has saved.
import json
import test_tabs { BrowserTab, css }
import ../rules/designs { Design }
import ../rules/worksheets { instructions }

// The first design is Bukhara garden, which the page opens on. These are its two lines.
pub const first_cloth_size = "62.1 × 108 cm · 621 threads"
pub const first_plan_size = "29 bundles · 712 ties"

pub fn cloth_size(tab: BrowserTab) -> Text { only_text(tab, "#cloth-size") }

pub fn plan_size(tab: BrowserTab) -> Text { only_text(tab, "#plan-size") }

pub fn line_under_chart(tab: BrowserTab) -> Text { only_text(tab, "#step-summary") }

fn only_text(tab: BrowserTab, selector: Str) -> Text {
  texts = tab.texts(css(selector))
  expect texts.size == 1
  texts[0]
}

// The sentences under "Wind the warp".
pub fn lengths(tab: BrowserTab) -> List<Text> { tab.texts(css(".lengths li")) }

// The rows under "Tie and dye".
pub fn rows(tab: BrowserTab) -> List<Text> { tab.texts(css(".worksheet tbody tr")) }

// What those should read at this step.
pub fn rows_wanted(design: Design, step: Int) -> List<Text> {
  instructions(design.plan(), design.tape(), step).map(row => {
    "{row.bundle} {row.threads} {row.untie} {row.tie} {row.next}".words().list().join(" ")
  })
}

pub fn saved_design(tab: BrowserTab) -> Design? {
  json.try_decode<Design>(try tab.stored(:unsent, "design"))
}
