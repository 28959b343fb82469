import ./dyes { Dye, color_after }
import ./routes { Baths, outcome }
import ./stripes { Thread }

test "neighbors from one bundle are one handful" {
  found = handfuls([0, 0, 1, 0]).map(it => (it.bundle, it.threads.from, it.threads.to))
  expect found == [(0, 0, 2), (1, 2, 3), (0, 3, 4)]
}

fn centimeters_in(places: Str) -> List<Int> {
  var found = List<Int>()
  for place in places.split_text(", ") {
    (from, some(to)) = place.cut_text("–") else continue
    for cm in (from.to_int() else panic("not a number"))..(to.to_int() else panic("not a number")) {
      found.push(cm)
    }
  }

  found
}

// This dyer knows nothing but the words on the sheet.
test "doing just what the sheet says dyes the yarn as planned" (thread: Thread, baths: Baths) {
  plan = plans.plan_for([thread], baths)
  var is_tied = List.filled(thread.size, false), dips = List.filled(thread.size, List<Dye>())
  for step in 0..=baths.size {
    line = instruction_for(plan, 0, step)
    for cm in centimeters_in(line.untie) { expect replace(edit is_tied[cm], false) }
    for cm in centimeters_in(line.tie) { expect not replace(edit is_tied[cm], true) }
    dye = Dye.all.first_where(it => line.next == "Dip in {it.name}") else continue
    for cm in 0..thread.size {
      if not is_tied[cm] { dips[cm].push(dye) }
    }
  }

  expect not is_tied.has(true)
  for cm, color in thread { expect color_after(dips[cm]) == outcome(baths, color) }
}

test "pointing at a centimeter says what the sheet does" (thread: Thread, baths: Baths) {
  plan = plans.plan_for([thread], baths)
  for step in 0..=baths.size {
    line = instruction_for(plan, 0, step)
    for cm in 0..thread.size {
      said = spot_summary(plan, step, 0, cm)
      for (verb, places) in [("Tie", line.tie), ("Untie", line.untie)] {
        match places.split_text(", ").list().first_where(place => centimeters_in(place).has(cm)) {
          some(place) => { expect said.contains("{verb} {place} cm") }
          none => { expect not said.contains(verb) }
        }
      }
    }
  }
}
