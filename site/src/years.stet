// The three centuries that the record covers, and their droughts.

pub const first = 1726
pub const last = 2025
pub const count = last - first + 1

pub data Drought { name: Text, from: Int, to: Int }

pub const droughts: List<Drought> = [
  Drought { name: "The Long Thirst", from: 1779, to: 1789 },
  Drought { name: "The Dust Years", from: 1831, to: 1837 },
  Drought { name: "The Great Delay", from: 1883, to: 1894 },
  Drought { name: "The Brief Dry", from: 1943, to: 1946 },
  Drought { name: "The Turbulence", from: 1996, to: 2003 },
]

// Its position in `droughts`, or none if it rained that year.
pub fn drought_in(year: Int) -> Int? { droughts.find_where(it => it.from <= year <= it.to) }

expect count == 300
expect [1778, 1779, 1789, 1790, 2003].map(drought_in) == [none, 0, 0, none, 4]
