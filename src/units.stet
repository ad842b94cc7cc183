// The quantities on the form, and how they're read from what an adviser types.

pub type Metres = Decimal(2)

// Wide enough for a national grid such as Lambert-93, whose northings pass 7,000 km.
pub type Coordinate = Metres where -10_000_000 <= it <= 10_000_000

pub type Spacing = Metres where 0.1 <= it <= 100
pub type TurningRoom = Metres where 0 <= it <= 100

// A margin can't be zero, since a vine on the boundary isn't inside the plot.
pub type Margin = Metres where 0.01 <= it <= 100

// How far vines keep from an obstacle.
pub type Clearance = Metres where 0.01 <= it <= 100

pub type Degrees = Decimal(2)

// Clockwise from north.
pub type Bearing = Degrees where 0 <= it <= 360

// A figure from a soil report or from the nursery's tables.
pub type Figure = Decimal(2)
pub type Percent = Figure where 0 <= it <= 100

// The "indice de pouvoir chlorosant", or IPC, which weighs active lime against the soil's iron.
pub type ChlorosisIndex = Figure where 0 <= it

// Reads a number with a decimal point or, as it's written in France, a decimal comma.
pub fn read<D: Decimal>(text: Str) -> D? { D.read(text.trim().replace(",", ".")) }

pub fn number_text<D: Decimal>(number: D) -> Text { number.text().without_trailing_zeros() }

// Thousands aren't set off by commas, which a French reader would take for decimals.
pub fn count(number: Int, noun: Str) -> Text {
  "{number} {noun}{if number == 1 { "" } else { "s" }}"
}

test "a number may have a decimal comma, and is never rounded" {
  expect read<Metres>(" 2,5 ") == 2.5 and read<Metres>("-0.25") == -0.25
  expect read<Metres>(each("", "2.505", "1,000.5", "2 m")) is none
  expect number_text(Metres(100)) == "100" and number_text(Metres.units(250)) == "2.5"
}
