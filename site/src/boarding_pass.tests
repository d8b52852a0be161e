import test_tabs { BoundingBox, BrowserTab, css, wait }
import ./grid { Point }
import ./invention { invented }
import ./landmarks { door }
import ./opening { open_card }
import ./reading {
  click_on_chart, pass_heading, point_on_chart, ring_center, salt_of, scoop_centers,
}

with test_tabs

// Faye ate this scoop in 1784, when Flora had just taught her.
const fayes_scoop = Point(518, 768)

test "the pass and the chart both name everyone from the first elephant to the eater" {
  tab = open_card()
  point_on_chart(tab, fayes_scoop)
  expect pass_heading(tab) == ["Scoop 101", "Click to follow"]
  expect tab.texts(css("#eaten-by")) == ["Eaten by Faye in 1784"]
  expect tab.texts(css(".ticket dd")) == ["Fig", "Left tusk", "The Long Thirst"]
  expect tab.texts(css(".name-tag")) == ["1 Carol", "2 Chausiku", "3 Flora", "4 Faye"]
  expect tab.texts(css(".lessons .name")) == ["Carol", "Chausiku", "Flora", "Faye"]
  expect tab.texts(css(".lessons .dates")) == ["1724–1786", "1745–1807", "1753–1819", "1782–1854"]

  expect tab.count(css(".named")) == 4
  expect tab.count(css("#salt-0.named, #salt-1.named, #salt-2.named, #salt-5.named")) == 4

  flora = ".lessons li:nth-child(3)"
  expect tab.attribute(css("{flora} button"), "data-tip")
    == "Chausiku taught Flora in 1756, and she tried another wall."
  expect tab.count(css(".name svg")) == 1 and tab.count(css("{flora} .name svg")) == 1
  expect tab.attribute(css("{flora} .life rect"), "x") == "1753"
  expect tab.attribute(css("{flora} .life rect"), "width") == "66"
  expect tab.attribute(css("{flora} .life path"), "d") == "M1756 -10V10"

  // Her tag points at her own salt.
  (x, y) = (tab.attribute(css("#stop-3"), "cx"), tab.attribute(css("#stop-3"), "cy"))
  expect salt_of(tab, 2).any(it => x == "{it.center.x}" and y == "{it.center.y}")

  click_on_chart(tab, fayes_scoop)
  expect tab.is_visible("Following")
}

test "the tooltips say who found the salt, and who carried her tunnel on" {
  tab = open_card(window: (1440, 900))
  tips = [1, 2].map(row => tab.attribute(css(".lessons li:nth-child({row}) button"), "data-tip"))
  expect tips[0] == "Carol found the salt in 1726."
  expect tips[1] == "Carol taught Chausiku in 1752, and she carried the tunnel on."
}

test "a teacher's name follows her part of the route" {
  tab = open_card()
  tab.click(css(".lessons li:nth-child(2) button"))
  expect tab.texts(css(".name-tag")) == ["1 Carol", "2 Chausiku"]
}

test "the pass says when the followed scoop is still to come" {
  tab = open_card()
  expect tab.is_visible("Eaten by Barika in 2001")
  tab.type("Year", "2000")
  expect tab.is_visible("Yours is due in 2001")
  tab.type("Year", "2001")
  expect tab.is_visible("Following")
}

test "any scoop can be reached by buttons, and the year keeps up" {
  tab = open_card()
  tab.type("Year", "1726")
  expect tab.is_disabled("Earlier scoop")
  tab.click("Later scoop")
  expect tab.is_visible("Scoop 2") and tab.value("Year") == "1727"
  tab.click("Earlier scoop")
  expect tab.is_visible("Scoop 1") and tab.value("Year") == "1727"

  tab.click("Lights off")
  tab.type("Year", "2025")
  tab.click("Follow the latest scoop")
  expect tab.is_visible("Scoop 2,563") and tab.is_disabled("Later scoop")
}

test "in a year when nobody came, the latest scoop is an earlier year's, and the year stays" {
  tab = open_card(window: (1440, 900))
  tab.type("Year", "1730")
  tab.click("Lights off")
  tab.click("Follow the latest scoop")
  expect pass_heading(tab) == ["Scoop 4", "Following"]
  expect tab.texts(css("#eaten-by")) == ["Eaten by Carol in 1729"]
  expect tab.texts(css(".ticket dd")).last() == "Rain" and tab.value("Year") == "1730"
}

test "while the followed scoop is still to come, Later goes on from the one that stands in for it" {
  tab = open_card(window: (1440, 900))
  tab.type("Year", "1890")
  expect pass_heading(tab) == ["Scoop 746", "Yours is due in 2001"]
  expect tab.count(css("#followed")) == 0
  tab.click("Later scoop")
  expect pass_heading(tab) == ["Scoop 747", "Following"]
  expect tab.texts(css("#eaten-by")) == ["Eaten by Elsa in 1886"]
  expect ring_center(tab) == scoop_centers(tab)[746] and tab.value("Year") == "1890"
}

test "Later steps through the scoops, though the mouse still rests on the one that it clicked" {
  tab = open_card()
  click_on_chart(tab, fayes_scoop)
  for _ in 0..2 { tab.press_in("Later scoop", "enter") }
  expect pass_heading(tab) == ["Scoop 103", "Following"]
}

fn all_that_is_lit(tab: BrowserTab) -> (List<Text>, Text?) {
  lights = if tab.count(css("#lights")) == 0 { none } else { tab.attribute(css("#lights"), "d") }
  (tab.texts(css(".ticket h2, #eaten-by, .name-tag")), lights)
}

test "a key on any of the pass's buttons does what a click does, until the mouse moves again" {
  set_time_limit(120s)
  row = each(".buttons > :nth-child(N)", ".lessons li:nth-child(N) button")
  tab = open_card()
  for nth in 1..=3 {
    button = css(row.replace("N", "{nth}"))
    click_on_chart(tab, fayes_scoop)
    tab.click(button)
    clicked = all_that_is_lit(tab)

    wait(1s)  // Two quick clicks would be a double click, which zooms.
    click_on_chart(tab, fayes_scoop)
    tab.press_in(button, "enter")
    expect all_that_is_lit(tab) == clicked

    wait(1s)
    point_on_chart(tab, door)
    expect pass_heading(tab) == ["Scoop 1", "Click to follow"]
  }
}

// A row of the pass, in years as it appears on the screen.
data Row { born: Int, until: Int, lesson: Int? }

// Every row is read against the first row's scale, which runs from 1716 to 2026.
fn rows_on(tab: BrowserTab) -> List<Row> {
  scale = tab.bounding_boxes(css(".life"))[0]
  (bars, links) = (tab.bounding_boxes(css(".life rect")), tab.bounding_boxes(css(".life path")))
  expect bars.size == tab.count(css(".lessons li")) and links.size == bars.size - 1
  for i, link in links {
    expect is_within(link.x, link.y, bars[i])
    expect is_within(link.x, link.y + link.height, bars[i + 1])
  }

  List.filled_by(bars.size, i => Row {
    born: year_at(bars[i].x, scale),
    until: year_at(bars[i].x + bars[i].width, scale),
    lesson: if i == 0 { none } else { year_at(links[i - 1].x, scale) },
  })
}

// A lesson in a teacher's last year is on her bar's very edge, give or take the browser's rounding.
fn is_within(x: F64, y: F64, bar: BoundingBox) -> Bool {
  bar.x <= x <= bar.x + bar.width + 0.01 and bar.y <= y <= bar.y + bar.height
}

fn year_at(x: F64, scale: BoundingBox) -> Int {
  1716 + grid.rounded((x - scale.x) * 310.0 / scale.width)
}

test "the bars of the living run to 2025, and hold their lessons" {
  tab = open_card()
  expect tab.texts(css(".lessons .name"))[12..] == ["Brenda", "Beryl", "Barika"]
  expect rows_on(tab)[12..] == [
    Row { born: 1925, until: 1979, lesson: 1932 },
    Row { born: 1965, until: 2025, lesson: 1970 },
    Row { born: 1991, until: 2025, lesson: 1994 },
  ]
}

test "every bar is its elephant's life, and every lesson is within her teacher's bar and her own" {
  set_time_limit(120s)
  (width, height) = each((1440, 900), (390, 800))
  tab = open_card(window: (width, height))
  members = invented.herd.members
  var seen = Set<Text>()

  // Everyone is on the route of some elephant who taught nobody.
  for id, hers in invented.scoops_by_eater() {
    if members.any(it => it.teacher == id) { continue }
    point_on_chart(tab, invented.cave.cells[hers[0]].center())
    (names, rows) = (tab.texts(css(".lessons .name")), rows_on(tab))
    for i, name in names {
      elephant = members.first_where(it => it.name == name) else panic("a stranger")
      expect rows[i].born == elephant.born and rows[i].until == (elephant.died else 2025)
      if i > 0 { expect rows[i].lesson == elephant.learned }
      seen.add(name)
    }
  }

  expect seen.size == 90
}

test "in Onward, the rows' bars lie end to end, and each is as long as its share of her line" {
  set_time_limit(120s)
  tab = open_card()
  tab.click("Onward")
  tab.click("Chausiku")
  (scale, bars) = (tab.bounding_boxes(css(".portion"))[0], tab.bounding_boxes(css(".portion rect")))
  edges = bars.flat_map(it => [it.x, it.x + it.width])
  expect edges.map(x => grid.rounded((x - scale.x) / scale.width * 2528.0))
    == [0, 35, 35, 431, 431, 836, 836, 2528]
}
