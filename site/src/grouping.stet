// The three ways to sort scoops into chambers, and what each chamber's sign says.
import ./chambers { Chamber }
import ./grid { Point }
import ./herd { Family, Tusk }
import ./record { Record }
import ./years

pub type Grouping = family | drought | tusk

pub data Sign { title: Text, detail: Text, at: Point }

// The years between droughts share a chamber, which comes after the droughts' own.
const rain = years.droughts.size

// The chambers are placed by hand, to suit the card's record.
pub fn Grouping.chambers(self) -> List<Chamber> {
  match self {
    :family => Family.all.map(family => chamber(family.label, family_site(family)))
    :tusk => Tusk.all.map(tusk => chamber(tusk.label, tusk_site(tusk)))
    :drought => List.filled_by(rain + 1, number => {
      chamber(years.droughts.get(number)?.name else "Years of rain", drought_site(number))
    })
  }
}

// A chamber's center, and how far below it the sign hangs.
data Site { x: Int, y: Int, drop: Int }

fn chamber(title: Str, site: Site) -> Chamber {
  Chamber { title, center: Point(site.x, site.y), sign: Point(site.x, site.y + site.drop) }
}

table family_site(family: Family) -> Site {
  :acacia => Site { x: 760, y: 450, drop: -200 }
  :baobab => Site { x: 1300, y: 420, drop: -215 }
  :cedar  => Site { x: 1840, y: 480, drop: -205 }
  :doum   => Site { x: 760, y: 860, drop: 195 }
  :ebony  => Site { x: 1300, y: 880, drop: 200 }
  :fig    => Site { x: 1880, y: 856, drop: 200 }
}

// Left and right are as an elephant sees them, on her way in.
table tusk_site(tusk: Tusk) -> Site {
  :left   => Site { x: 1100, y: 405, drop: -270 }
  :either => Site { x: 1880, y: 648, drop: -225 }
  :right  => Site { x: 1020, y: 890, drop: 265 }
}

table drought_site(number: Int) -> Site {
  0    => Site { x: 480, y: 520, drop: -115 }
  1    => Site { x: 660, y: 830, drop: 125 }
  2    => Site { x: 900, y: 400, drop: -165 }
  3    => Site { x: 1230, y: 450, drop: -135 }
  4    => Site { x: 1180, y: 920, drop: 185 }
  else => Site { x: 1810, y: 648, drop: 335 }
}

// The chamber that each scoop belongs in.
pub fn Grouping.homes(self, record: Record) -> List<Int> {
  List.filled_by(record.scoops.size, scoop => match self {
    :family => Int(record.eater_of(scoop).family)
    :tusk => Int(record.eater_of(scoop).tusk)
    :drought => weather_in(record.scoops[scoop].year)
  })
}

fn weather_in(year: Int) -> Int { years.drought_in(year) else rain }

pub fn Grouping.signs(self, record: Record, year: Int) -> List<Sign> {
  homes = @homes(record)
  var signs = List<Sign>()
  for number, chamber in @chambers() {
    eaten = homes[..record.eaten_by(year)].count(home => home == number)
    var detail = if eaten == 0 { "none yet" } else { eaten.with_noun("scoop", "scoops") }
    if self == :drought and eaten > 0 {
      detail.add(" in {years_of_weather(number, year).with_noun("year", "years")}")
    }

    signs.push(Sign { title: chamber.title, detail, at: chamber.sign })
  }

  signs
}

fn years_of_weather(weather: Int, until: Int) -> Int {
  List
    .filled_by(until - years.first + 1, i => years.first + i)
    .count(year => weather_in(year) == weather)
}
