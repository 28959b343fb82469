// Every length on the yarn is in Millimeters. A length that's a plain Int is in whole centimeters,
// as the woven cloth's are, unless its name says otherwise.

// An exact fold needs the two decimals.
pub type Millimeters = Decimal(2)

pub fn from_cm(cm: Int) -> Millimeters { Millimeters(10) * cm }

// How many such pieces it takes to make up this length.
pub fn Millimeters.ceil_div(self, piece: Millimeters) -> Int { @units.ceil_div(piece.units) }

// As the sheet has it, with no trailing zeros, such as 48, 20.4 or 132.645.
pub fn in_cm(length: Millimeters) -> Text {
  (whole, thousandths) = (length.units / 1000, length.units % 1000)
  var decimals = thousandths.zero_pad(3)
  while decimals.ends_with("0") { decimals.truncate(decimals.size - 1) }
  if decimals.is_empty() { "{whole}" } else { "{whole}.{decimals}" }
}

// The yarn between two points. It has `from`, and ends just before `to`.
pub data Range { from: Millimeters, to: Millimeters }

pub fn Range.has(self, point: Millimeters) -> Bool { @from <= point < @to }

pub fn Range.length(self) -> Millimeters { @to - @from }
