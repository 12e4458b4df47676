// The calendar: demand grows through a season, and now and then a city holds a festival.
import random
import ./cities { City }

pub const length = 21

const percent_growth_a_day = 5

// The last two days of every five have a festival.
const festival_cycle = 5
const festival_days = 2

// `percent` compares a day's demand with the first day's.
pub data Outlook { percent: Int = 100, festival: City? = none }

pub data Festival { city: City, first_day: Int, last_day: Int }

// Days are counted from 1.
pub fn outlook(seed: Int, day: Int) -> Outlook {
  festival = next_festival(seed, day)
  Outlook {
    percent: 100 + percent_growth_a_day * (min(day, length) - 1),
    festival: if day >= festival.first_day { festival.city } else { none },
  }
}

// The festival that's on, or else the one that's coming.
pub fn next_festival(seed: Int, day: Int) -> Festival {
  last_day = day.ceil_div(festival_cycle) * festival_cycle
  hosts = City.all.filter(city => city != cities.hub)
  var rng = random.stream(seed, last_day)
  Festival { city: hosts[rng.below(hosts.size)], first_day: last_day - festival_days + 1, last_day }
}

// `worth` is the least that an airline of this rank is worth.
pub table Rank      | title: Str          | worth: Int {
  puddle_jumper     | "Puddle Jumper"     | 0
  island_hopper     | "Island Hopper"     | 300_000
  regional_favorite | "Regional Favorite" | 600_000
  flag_carrier      | "Flag Carrier"      | 1_000_000
  hub_of_the_world  | "Hub of the World"  | 1_400_000
}

pub fn rank(worth: Int) -> Rank {
  Rank.all.last_where(it => it.worth <= worth) else :puddle_jumper
}

expect [-5, 299_999, 300_000, 9_000_000].map(worth => Int(rank(worth))) == [0, 0, 1, 4]
expect [1, 2, 21, 40].map(day => outlook(7, day).percent) == [100, 105, 200, 200]
expect [3, 4, 5, 6, 9].filter(day => outlook(7, day).festival is not none) == [4, 5, 9]
expect outlook(7, 4).festival == next_festival(7, 1).city
expect Set.of(List.filled_by(500, day => next_festival(7, day + 1).city)).size == 11
