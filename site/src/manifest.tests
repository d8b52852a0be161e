import test_tabs { css, open_tab, wait }
import ./reading { salt_of }

with test_tabs

test "a passenger's row has her details, and counts the scoops that the chart draws for her" {
  tab = open_tab("/")
  expect tab.texts(css("tbody tr:nth-child(3) > *")) == [
    "Flora",
    "Fig",
    "1753–1819",
    "Chausiku, in 1756",
    "tried another wall",
    "Right tusk",
    "1F",
    "{salt_of(tab, 2).size}",
  ]
}

test "an elephant can be looked up and followed, even from before she was born" {
  tab = open_tab("/")
  tab.type("Year", "1750")
  tab.type(css("input[type=search]"), "brenda")
  wait(1s)
  tab.click("Brenda")
  expect tab.texts(css(".name-tag")).last() == "13 Brenda"
  expect tab.is_visible("Eaten by Brenda in {tab.value("Year")}")
}

test "Escape in the search box leaves the floor lights on" {
  tab = open_tab("/")
  tab.press_in(css("input[type=search]"), "escape")
  expect tab.count(css("#lights")) == 1
}

test "Escape closes a filter's menu, and the followed scoop isn't lost" {
  tab = open_tab("/")
  tab.click("Filter by Family")
  expect tab.count(css(":popover-open")) == 1
  tab.press("escape")
  expect tab.count(css(":popover-open")) == 0
  expect tab.texts(css(".ticket h2 span")) == ["Scoop 2,175", "Following"]
}
