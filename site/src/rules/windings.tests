import json
import ./designs { Design }
import ./presets { Preset }
import ./samples { old_scarf, text_with_setting }

const unset = Winding { take_up: 0, fringe: 0, top_waste: 0, bottom_waste: 0, grist: 700 }

test "an old design, and every preset but the scarf, has zeros and 700 m per 100 g" {
  expect json.try_decode<Design>(old_scarf) == Design { ..Preset.scarf.design(), winding: unset }
  expect Preset.all.filter(preset => preset.design().winding != unset) == [:scarf]
}

fn can_read(name: Str, amount: Str) -> Bool {
  json.try_decode<Design>(text_with_setting("\"{name}\":{amount}")) is not none
}

test "a setting is read only if it's a whole number in its range" {
  (name, least, most) = each(
    ("take_up", 0, 30),
    ("fringe", 0, 30),
    ("top_waste", 0, 100),
    ("bottom_waste", 0, 100),
    ("grist", 100, 3000),
  )
  amounts = ["{least - 1}", "{least}", "{least}.5", "{most}", "{most + 1}"]
  expect amounts.map(amount => can_read(name, amount)) == [false, true, false, true, false]
}
