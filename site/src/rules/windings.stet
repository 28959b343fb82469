// What the weaver allows for the loom, and the yarn that they wind.
import json { Json }

// In percent. At 15, 100 cm of cloth needs 115 cm of yarn.
pub type TakeUp = Int where 0 <= it <= 30

// In centimeters, at each end.
pub type Fringe = Int where 0 <= it <= 30

// In centimeters.
pub type Waste = Int where 0 <= it <= 100

// In meters per 100 g.
pub type Grist = Int where 100 <= it <= 3000, "Enter a whole number from 100 to 3,000."

pub data Winding {
  take_up: TakeUp = 0,
  fringe: Fringe = 0,
  top_waste: Waste = 0,
  bottom_waste: Waste = 0,
  grist: Grist = 700,
}

pub Winding is Json

// A fringe doesn't count, since it's meant to be left hanging.
pub fn Winding.allows_nothing(self) -> Bool {
  @take_up == 0 and @top_waste == 0 and @bottom_waste == 0
}
