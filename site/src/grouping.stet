// The three ways to sort scoops into chambers, and what each chamber's sign says.
import ./chambers { Chamber }
import ./grid { Point }
import ./herd { Family, Tusk }
import ./record { Record }
import ./years

pub type Grouping = family | drought | tusk

pub data Sign { title: Text, detail: Text, at: Point }

// The years between droughts share a chamber, which comes after the droughts' own.
const rain = years.droughts.size

// The chambers are placed by hand, to suit the card's record.
pub fn Grouping.chambers(self) -> List<Chamber> {
  match self {
    :family => Family.all.map(family => chamber(family.label, family_site(family)))
    :tusk => Tusk.all.map(tusk => chamber(tusk.label, tusk_site(tusk)))
    :drought => List.filled_by(rain + 1, number => {
      chamber(years.droughts.get(number)?.name else "Years of rain", drought_site(number))
    })
  }
}

// A site is a chamber's center, and then where its sign goes.
fn chamber(title: Str, site: (Point, Point)) -> Chamber {
  Chamber { title, center: site.0, sign: site.1 }
}

table family_site(family: Family) -> (Point, Point) {
  :acacia => (Point(735, 444), Point(735, 222))
  :baobab => (Point(1295, 420), Point(1295, 180))
  :cedar  => (Point(1855, 468), Point(1855, 268))
  :doum   => (Point(735, 852), Point(735, 1070))
  :ebony  => (Point(1295, 876), Point(1295, 1110))
  :fig    => (Point(1855, 852), Point(1855, 1080))
}

// Left and right are as an elephant sees them, on her way in.
table tusk_site(tusk: Tusk) -> (Point, Point) {
  :left   => (Point(1239, 372), Point(740, 340))
  :either => (Point(1904, 648), Point(1904, 460))
  :right  => (Point(1127, 912), Point(570, 950))
}

table drought_site(number: Int) -> (Point, Point) {
  0    => (Point(497, 540), Point(497, 410))
  1    => (Point(623, 828), Point(623, 970))
  2    => (Point(875, 396), Point(875, 220))
  3    => (Point(1239, 444), Point(1285, 305))
  4    => (Point(1127, 900), Point(1127, 1090))
  else => (Point(1792, 648), Point(1792, 1030))
}

// The chamber that each scoop belongs in.
pub fn Grouping.homes(self, record: Record) -> List<Int> {
  List.filled_by(record.scoops.size, scoop => match self {
    :family => Int(record.eater_of(scoop).family)
    :tusk => Int(record.eater_of(scoop).tusk)
    :drought => weather_in(record.scoops[scoop].year)
  })
}

fn weather_in(year: Int) -> Int { years.drought_in(year) else rain }

pub fn Grouping.signs(self, record: Record, year: Int) -> List<Sign> {
  homes = @homes(record)
  var signs = List<Sign>()
  for number, chamber in @chambers() {
    eaten = homes[..record.eaten_by(year)].count(home => home == number)
    var detail = if eaten == 0 { "none yet" } else { eaten.with_noun("scoop", "scoops") }
    if self == :drought and eaten > 0 {
      detail.add(" in {years_of_weather(number, year).with_noun("year", "years")}")
    }

    signs.push(Sign { title: chamber.title, detail, at: chamber.sign })
  }

  signs
}

fn years_of_weather(weather: Int, until: Int) -> Int {
  List
    .filled_by(until - years.first + 1, i => years.first + i)
    .count(year => weather_in(year) == weather)
}
