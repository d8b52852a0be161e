import test_tabs { becomes_true, css, wait }
import ./grid { Point }
import ./opening { open_card }
import ./reading { pass_heading, point_on_chart, salt_of }

with test_tabs

test "the hungriest elephant is shown with all the salt that her panel says she ate" {
  tab = open_card()
  tab.type("Year", "1730")
  tab.click("Show her salt")
  expect tab.is_visible("Adia scraped 42 scoops. Nobody has had more.")
  expect tab.texts(css("#eaten-by strong")) == ["Adia"] and salt_of(tab, 3).size == 42
  expect tab.is_focused(css("#deck"))
}

test "the longest line of teachers is as long as its panel says" {
  tab = open_card()
  tab.click("Lights off")
  tab.click("Light all their names")
  teachers = tab.count(css(".name-tag")) - 1
  expect tab.is_visible("Floor lights will guide you past as many as {teachers} teachers.")
}

test "the first fork is Flora's" {
  tab = open_card()
  tab.click("Show the first fork")
  expect tab.texts(css(".name-tag")) == ["1 Carol", "2 Chausiku", "3 Flora"]
  expect tab.is_visible("Eaten by Flora in {tab.value("Year")}")
}

test "the first fork is shown in the year of Flora's last scoop" {
  tab = open_card(window: (1440, 900))
  tab.click("Show the first fork")
  expect tab.value("Year") == "1817" and pass_heading(tab) == ["Scoop 230", "Following"]
}

test "the panels give the droughts' shares, and how many favored each tusk" {
  tab = open_card(window: (1440, 900))
  expect tab.is_visible("Droughts took up 14% of the years, and 28% of the salt.")
  expect tab.is_visible("50 chose the right, 34 chose the left, and 6 declined to say.")
}

test "asking twice to watch the cave grow starts it over, and doesn't pause it" {
  tab = open_card()
  for _ in 0..2 {
    tab.click("Watch the cave grow")
    wait(220ms)
    expect tab.value("Year") == "1730"
  }
}

test "the other panels choose their arrangements" {
  tab = open_card()
  for (button, title) in [
    ("Sort by drought", "By drought"), ("Sort by tusk", "By tusk"),
    ("Take your seats", "Seating plan"),
  ] {
    tab.click(button)
    expect tab.texts(css("[role=tab][aria-selected=true]")) == [title]
  }
}

test "a demonstration isn't lost to the pointer that it scrolls under" {
  tab = open_card()
  tab.click("Show her salt")
  wait(1s)
  point_on_chart(tab, Point(100, 648))
  expect tab.texts(css("#eaten-by strong")) == ["Adia"]
  wait(3s)
  point_on_chart(tab, Point(120, 648))
  expect tab.texts(css("#eaten-by strong")) == ["Carol"]
}

test "from the seating plan, the growth that's watched is the cave's, from its first years" {
  set_time_limit(120s)
  tab = open_card(frame_rate: 5)
  carols_tunnel = salt_of(tab, 0)
  tab.click("Seating plan")
  wait(7s)
  tab.click("Watch the cave grow")
  expect becomes_true(10s, () => 5 <= salt_of(tab, 0).size < carols_tunnel.size)
  expect salt_of(tab, 0)[..5] == carols_tunnel[..5]
}

test "wherever the scoops were, every year of the growth that's watched is drawn as the cave" {
  set_time_limit(180s)
  (title, head_start) =
    each(("By family", 0s), ("By drought", 1s), ("By tusk", 5s), ("Seating plan", 7s))
  tab = open_card(frame_rate: 4)
  carols_tunnel = salt_of(tab, 0)
  tab.click(title)
  wait(head_start)
  tab.click("Watch the cave grow")
  var seen = List<Text>()
  for _ in 0..30 {
    wait(250ms)
    if tab.value("Year") == "2025" { continue }
    seen.push(tab.value("Year"))
    dug = salt_of(tab, 0)
    expect dug == carols_tunnel[..dug.size]
  }

  expect seen.size >= 3 and seen[0] <= "1731"
}

test "the years don't start to play if the reader has moved on before the cave is back" {
  set_time_limit(180s)
  tab = open_card(frame_rate: 4)
  tab.click("By tusk")
  wait(2s)
  tab.click("Watch the cave grow")
  control = each("Year", "By tusk", "Show her salt")
  if control == "Year" { tab.type(control, "1900") } else { tab.click(control) }
  year = tab.value("Year")
  wait(5s)
  expect tab.count(css("#lights")) == 1 and tab.value("Year") == year
}
