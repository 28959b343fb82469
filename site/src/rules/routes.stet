// A centimeter's route says, for each bath, whether it takes that bath's dye.
import ./dyes { Color, Dye, can_make, color_after, count_of }

// The page has room for this many, and it keeps a search of every route or order short.
pub const max_baths = 5

pub type Baths = List<Dye> where it.size <= max_baths

// The dyes that a route takes up.
pub fn dips_along(baths: [Dye], route: [Bool]) -> List<Dye> {
  require route.size == baths.size
  claim every dye: Dye {
    count_of(dye, result) == dips_before(baths.size, dye, baths, route)
  }

  claim every dye: Dye { count_of(dye, result) <= count_of(dye, baths) }

  var dips = List<Dye>()
  for bath, dye in baths {
    if route[bath] { dips.push(dye) }
  }

  dips
}

spec fn dips_before(end: Int, dye: Dye, baths: [Dye], route: [Bool]) -> Int {
  if end <= 0 { return 0 }
  is_dipped = baths.get(end - 1) == dye and route.get(end - 1) == true
  dips_before(end - 1, dye, baths, route) + (if is_dipped { 1 } else { 0 })
}

// Whether a route takes as much of the color's recipe as the baths have, and nothing else.
pub fn suits(route: [Bool], baths: [Dye], color: Color) -> Bool {
  if route.size != baths.size { return false }
  dips = dips_along(baths, route)
  Dye.all.all(dye => count_of(dye, dips) == min(count_of(dye, color.recipe), count_of(dye, baths)))
}

fn earliest_route(baths: [Dye], color: Color) -> List<Bool> {
  claim suits(result, baths, color)

  route = List.filled_by(baths.size, bath => still_needs(color, baths, bath))
  prove every dye: Dye {
    dips_before(baths.size, dye, baths, route)
      == min(count_of(dye, color.recipe), count_of(dye, baths))
  } by {
    takes_what_it_needs(baths.size, dye, baths, color, route)
  }

  route
}

fn still_needs(color: Color, baths: [Dye], bath: Int) -> Bool {
  count_of(baths[bath], baths[..bath]) < count_of(baths[bath], color.recipe)
}

proof fn takes_what_it_needs(end: Int, dye: Dye, baths: [Dye], color: Color, route: [Bool]) {
  require 0 <= end <= baths.size and route.size == baths.size
  require every bath in 0..baths.size { route[bath] == still_needs(color, baths, bath) }
  claim dips_before(end, dye, baths, route)
    == min(count_of(dye, color.recipe), count_of(dye, baths[..end]))

  if end > 0 { takes_what_it_needs(end - 1, dye, baths, color, route) }
}

// The color that comes out where this one was planned.
pub fn outcome(baths: Baths, color: Color) -> Color {
  claim is_nearest(result, baths, color)

  color_after(dips_along(baths, earliest_route(baths, color)))
    else panic("every part of a recipe is a color")
}

// Whether `actual` has as much of the planned color's recipe as the baths do, and nothing else.
pub spec fn is_nearest(actual: Color, baths: [Dye], planned: Color) -> Bool {
  every dye: Dye {
    count_of(dye, actual.recipe) == min(count_of(dye, planned.recipe), count_of(dye, baths))
  }
}

// A color is only flagged if no way of tying could make it.
pub proof fn no_route_makes_a_flagged_color(baths: [Dye], color: Color, route: [Bool]) {
  require route.size == baths.size and not can_make(baths, color)
  claim not color.is_made_by(dips_along(baths, route))
}
