import codec
import sha256
import ./worksheets

test "every preset's baths make all its colors, and its plan weaves back into its pattern" {
  for preset in Preset.all {
    design = preset.design()
    plan = design.plan()
    dyed = List.filled_by(plan.bundles.size, bundle => plan.dyed(bundle, plan.baths.size))
    expect plan.flagged == []
    expect plan.threading().map(bundle => dyed[bundle]) == design.pattern.warp()
  }
}

// A digest of every row at every step, with no take-up and no fringe.
fn lists_digest(design: Design) -> Text {
  (plan, tape) = (design.plan(), Design { ..design, winding: Winding {} }.tape())
  var sheet = ""
  for step in 0..=plan.baths.size {
    for row in worksheets.instructions(plan, tape, step) {
      sheet.add("{row.bundle} {row.threads} {row.untie} / {row.tie} / {row.next}\n")
    }
  }

  digest = sha256.sha256(sheet)
  codec.hex(digest[..6])
}

// Someone may be halfway through dyeing one of them.
test "the presets keep their ties and their lists" {
  made = Preset.all.map(preset => preset.design())
  expect made.map(design => design.plan().tie_count()) == [712, 626, 1436, 83, 752, 78]
  expect made.map(design => lists_digest(design)) == [
    "a1d9a68f5264", "ce95edfe7898", "ce3543eaa4ab", "e4e6fb1a9790", "119a0daabc19", "1c68d0963b9d",
  ]
}
