// The twelve cities, and the routes between them.
import json { Json }

// The map's size, in the units of a city's `x` and `y`.
pub const map_width = 1000.0
pub const map_height = 540.0

const km_per_unit = 2.0
const widest_km = 2300

pub type Km = Int where 0 <= it <= widest_km

// `size` is the population in hundreds of thousands, and `hue` is the city's color everywhere.
pub table City | title: Str    | code: Str | x: F64 | y: F64 | size: Int | hue: Int {
  halfway      | "Halfway"     | "HAL"     | 500.0  | 275.0  | 10        | 42
  aldermouth   | "Aldermouth"  | "ALD"     | 285.0  | 195.0  | 10        | 8
  brinsea      | "Brinsea"     | "BRI"     | 725.0  | 345.0  | 10        | 195
  corvane      | "Corvane"     | "COR"     | 690.0  | 140.0  | 8         | 275
  dunmarrow    | "Dunmarrow"   | "DUN"     | 320.0  | 400.0  | 7         | 130
  eskerby      | "Eskerby"     | "ESK"     | 470.0  | 120.0  | 5         | 170
  fennick      | "Fennick"     | "FEN"     | 545.0  | 420.0  | 6         | 325
  gullhaven    | "Gullhaven"   | "GUL"     | 915.0  | 260.0  | 6         | 75
  ivory_sound  | "Ivory Sound" | "IVO"     | 880.0  | 85.0   | 5         | 220
  juniper_bay  | "Juniper Bay" | "JUN"     | 865.0  | 450.0  | 8         | 25
  kestrelle    | "Kestrelle"   | "KES"     | 125.0  | 125.0  | 7         | 245
  lorrimer     | "Lorrimer"    | "LOR"     | 120.0  | 425.0  | 6         | 348
}

pub City is Json

pub const hub = City.halfway

pub fn distance(from: City, to: City) -> Km {
  (across, down) = (to.x - from.x, to.y - from.y)
  ((across * across + down * down).sqrt() * km_per_unit).round().to_int_clamped(0, widest_km)
}

pub const city_count = 12
pub const pair_count = city_count * city_count
pub const journey_count = pair_count - city_count

// Numbers each journey from one city to another, for lists that have an item for every one.
pub fn pair(from: City, to: City) -> Size { Int(from) * city_count + Int(to) }

// A route covers both directions, so its ends are kept in the order of the table above.
pub data Route { first: City, second: City }

pub Route is Json

pub fn Route.new(one: City, other: City) -> Route {
  if Int(one) <= Int(other) {
    Route { first: one, second: other }
  } else {
    Route { first: other, second: one }
  }
}

pub fn Route.code(self) -> Text { "{@first.code}–{@second.code}" }
pub fn Route.title(self) -> Text { "{@first.title} – {@second.title}" }

expect City.all.size == city_count
expect distance(:halfway, :aldermouth) == 459
expect Route(:brinsea, :halfway) == Route(:halfway, :brinsea)
expect Route(:brinsea, :halfway).code() == "HAL–BRI"
