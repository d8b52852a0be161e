// The three ways to sort scoops into chambers, and what each chamber's sign says.
import ./chambers { Chamber }
import ./grid { Point }
import ./herd { Family, Tusk }
import ./lineage { Line }
import ./record { Record, Scoop }
import ./years

pub type Grouping = family | drought | tusk

pub data Sign { title: Text, detail: Text, at: Point }

// The years between droughts share a chamber, which comes after the droughts' own.
const rain = years.droughts.size

// The chambers are placed by hand, to suit the card's record.
pub fn Grouping.chambers(self) -> List<Chamber> {
  match self {
    :family => Family.all.map(family => chamber(family.label, family_site(family)))
    :tusk => Tusk.all.map(tusk => chamber(tusk.label, tusk_site(tusk)))
    :drought => List.filled_by(rain + 1, number => {
      chamber(years.droughts.get(number)?.name else "Years of rain", drought_site(number))
    })
  }
}

// A site is a chamber's center, and then where its sign goes.
fn chamber(title: Str, site: (Point, Point)) -> Chamber {
  Chamber { title, center: site.0, sign: site.1 }
}

table family_site(family: Family) -> (Point, Point) {
  :acacia => (Point(735, 444), Point(735, 222))
  :baobab => (Point(1295, 420), Point(1295, 180))
  :cedar  => (Point(1855, 468), Point(1855, 268))
  :doum   => (Point(735, 852), Point(735, 1070))
  :ebony  => (Point(1295, 876), Point(1295, 1110))
  :fig    => (Point(1855, 852), Point(1855, 1080))
}

// Left and right are as an elephant sees them, on her way in.
table tusk_site(tusk: Tusk) -> (Point, Point) {
  :left   => (Point(1239, 372), Point(740, 340))
  :either => (Point(1904, 648), Point(1904, 460))
  :right  => (Point(1127, 912), Point(570, 950))
}

table drought_site(number: Int) -> (Point, Point) {
  0    => (Point(497, 540), Point(530, 422))
  1    => (Point(623, 828), Point(623, 970))
  2    => (Point(875, 396), Point(875, 220))
  3    => (Point(1239, 444), Point(1285, 305))
  4    => (Point(1127, 900), Point(1127, 1090))
  else => (Point(1792, 648), Point(1792, 1030))
}

// Whether a sign's title is true of a scoop. This goes by the words, and not by the chambers'
// numbers, so that it shares no mistake with `homes`.
pub spec fn Grouping.describes(self, title: Str, record: Record, scoop: Scoop) -> Bool {
  match self {
    :family => title == record.herd.members[scoop.eater].family.label
    :tusk => title == record.herd.members[scoop.eater].tusk.label
    :drought => if title == "Years of rain" {
      every dry in years.droughts { scoop.year < dry.from or dry.to < scoop.year }
    } else {
      any dry in years.droughts { title == dry.name and dry.from <= scoop.year <= dry.to }
    }
  }
}

// The chamber that each scoop belongs in.
pub fn Grouping.homes(self, record: Record) -> List<Int> {
  spec all = @chambers()
  claim result.size == record.scoops.size and every home in result { 0 <= home < all.size }
  claim every scoop in 0..result.size {
    every number in 0..all.size {
      (result[scoop] == number) == @describes(all[number].title, record, record.scoops[scoop])
    }
  }

  List.filled_by(record.scoops.size, scoop => match self {
    :family => Int(record.eater_of(scoop).family)
    :tusk => Int(record.eater_of(scoop).tusk)
    :drought => weather_in(record.scoops[scoop].year)
  })
}

fn weather_in(year: Int) -> Int { years.drought_in(year) else rain }

// Whether the small print on a sign begins with this number of scoops.
pub spec fn gives_count(detail: Str, count: Int) -> Bool {
  if count == 0 {
    detail == "none yet"
  } else {
    detail.starts_with(decimal_with_commas(count) + " scoop")
  }
}

// The signs in "Way out", and with the lights off, which give each chamber's scoops.
pub fn Grouping.way_out_signs(self, record: Record, year: Int) -> List<Sign> {
  spec all = @chambers()
  spec on_show = @homes(record)[..record.eaten_by(year)]
  claim result.size == all.size
  claim every i in 0..all.size {
    result[i].title == all[i].title
      and result[i].at == all[i].sign
      and gives_count(result[i].detail, on_show.count(it => it == i))
  }

  signs_of(@chambers(), @homes(record)[..record.eaten_by(year)], (number, eaten) => {
    var detail = eaten.with_noun("scoop", "scoops")
    if self == :drought {
      detail.add(" in {years_of_weather(number, year).with_noun("year", "years")}")
    }

    detail
  })
}

// The signs in "Onward", which give her line's scoops and then the whole chamber's.
pub fn Grouping.onward_signs(self, record: Record, line: Line) -> List<Sign> {
  spec all = @chambers()
  spec on_show = @homes(record)[..record.eaten_by(line.year)]
  spec parts = line.tally(@homes(record), all.size)
  claim result.size == all.size
  claim every i in 0..all.size {
    result[i].title == all[i].title
      and result[i].at == all[i].sign
      and gives_share(result[i].detail, parts[i], on_show.count(it => it == i))
  }

  (homes, chambers) = (@homes(record), @chambers())
  hers = line.tally(homes, chambers.size)
  signs_of(chambers, homes[..record.eaten_by(line.year)], (number, eaten) => {
    "{hers[number].with_commas()} of {eaten.with_noun("scoop", "scoops")}"
  })
}

// `homes` has the chamber of each scoop on show. `detail_for` is given a chamber's number and how
// many of those are in it, unless it's empty.
fn signs_of(chambers: [Chamber], homes: [Int], detail_for: fn(Int, Int) -> Text) -> List<Sign> {
  List.filled_by(chambers.size, number => {
    eaten = homes.count(home => home == number)
    detail: Text = if eaten == 0 { "none yet" } else { detail_for(number, eaten) }
    Sign { title: chambers[number].title, detail, at: chambers[number].sign }
  })
}

pub spec fn gives_share(detail: Str, hers: Int, count: Int) -> Bool {
  noun = if count == 1 { "scoop" } else { "scoops" }
  if count == 0 {
    detail == "none yet"
  } else {
    detail == decimal_with_commas(hers) + " of " + decimal_with_commas(count) + " " + noun
  }
}

fn years_of_weather(weather: Int, until: Int) -> Int {
  List
    .filled_by(until - years.first + 1, i => years.first + i)
    .count(year => weather_in(year) == weather)
}
