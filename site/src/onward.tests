// The switch, and what the card shows in "Onward".
import test_tabs { BrowserTab, css, wait }
import ./grid { Point }
import ./invention { invented }
import ./landmarks { door }
import ./opening { open_card }
import ./reading {
  bars_of, bright_scoops, click_on_chart, pass_heading, pass_rows, point_on_chart, ring_center,
  scoop_centers, stop_center,
}

with test_tabs

fn choose_passenger(tab: BrowserTab, name: Str) {
  tab.type(css("input[type=search]"), name)
  wait(1s)
  tab.click(css("tbody button", text: name))
}

fn open_onward(name: Str) -> BrowserTab {
  tab = open_card(frame_rate: 4)
  tab.click("Onward")
  choose_passenger(tab, name)
  tab
}

fn setting(tab: BrowserTab) -> List<Text> { tab.texts(css("aside [aria-pressed=true]")) }

fn summary(tab: BrowserTab) -> List<Text> { tab.texts(css("#heirs, #share")) }

fn signs(tab: BrowserTab) -> List<Text> {
  (titles, details) = (tab.texts(css(".sign .title")), tab.texts(css(".sign .detail")))
  List.filled_by(titles.size, i => "{titles[i]}: {details[i]}")
}

fn press_pupil(tab: BrowserTab, name: Str) { tab.click(css(".pupils li button", showing: name)) }

test "Barika has no heirs yet, and the keyboard goes back three teachers to Bette" {
  set_time_limit(120s)
  tab = open_card()
  expect setting(tab) == ["Way out"] and tab.texts(css("aside h2"))[1] == "Who taught whom the way"
  tab.click("Onward")
  expect setting(tab) == ["Onward"] and tab.texts(css("aside h2"))[1..] == ["Whom she taught"]
  expect summary(tab) == ["No heirs yet", "Her line ate 24 of 2,563 scoops (1%)"]
  expect bright_scoops(tab).map(it => invented.eater_of(it).name) == List.filled(24, Text("Barika"))
  expect tab.texts(css(".name-tag")) == ["Barika"]

  tab.focus("Back to Beryl")
  for teacher in ["Beryl", "Brenda", "Bette"] {
    expect tab.is_focused("Back to {teacher}")
    tab.press("enter")
  }

  expect pass_heading(tab) == ["Scoop 1,699", "Following"]
  expect summary(tab) == ["5 heirs, 3 living", "Her line ate 175 of 2,563 scoops (7%)"]
  expect pass_rows(tab) == ["Her own 30", "Brenda forked 1932 84", "Bruna 1957 61"]
}

test "nearly half the salt came of Ekua's lesson" {
  set_time_limit(120s)
  tab = open_onward("Ekua")
  expect pass_heading(tab) == ["Scoop 422", "Following"] and tab.is_visible("Back to Constance")
  expect summary(tab) == ["44 heirs, 15 living", "Her line ate 1,252 of 2,563 scoops (49%)"]
  expect pass_rows(tab) == ["Her own 29", "Bridget forked 1800 820", "Ethel 1814 403"]

  expect tab.texts(css(".name-tag")) == ["Ekua", "Bridget", "Ethel"]
  expect tab.texts(css(".name-tag.eater")) == ["Ekua"]
  drawn = scoop_centers(tab)
  for i, scoop in [422, 163, 218] { expect stop_center(tab, i + 1) == drawn[scoop - 1] }
  expect bars_of(tab, ".past")[1890] == 17 and bars_of(tab, ".hers")[1890] == 7
}

test "Ekua's line is followed into the droughts' chambers, until the lights go off" {
  set_time_limit(120s)
  tab = open_onward("Ekua")
  bright = bright_scoops(tab)
  expect bright.size == 1252
  tab.click("By drought")
  wait(3s)
  expect tab.count(css("#trail")) == 1 and bright_scoops(tab) == bright
  wait(4s)
  expect tab.count(css("#trail")) == 0 and bright_scoops(tab) == bright
  expect signs(tab) == [
    "The Long Thirst: 0 of 67 scoops",
    "The Dust Years: 26 of 72 scoops",
    "The Great Delay: 106 of 205 scoops",
    "The Brief Dry: 46 of 82 scoops",
    "The Turbulence: 150 of 284 scoops",
    "Years of rain: 924 of 1,853 scoops",
  ]

  tab.click("Lights off")
  expect setting(tab) == ["Onward"] and summary(tab) == [] and tab.count(css(".hers")) == 0
  expect bright_scoops(tab).size == 2563 and signs(tab)[1] == "The Dust Years: 72 scoops in 7 years"

  click_on_chart(tab, Point(1792, 648))
  expect setting(tab) == ["Onward"] and tab.is_visible("Whom she taught")
}

test "in 1850, Bridget's row follows the last scoop that she had eaten by then" {
  set_time_limit(120s)
  tab = open_onward("Ekua")
  tab.set_reduced_motion(true)
  tab.type("Year", "1850")
  tab.click("By tusk")
  expect summary(tab) == ["6 heirs, 6 living", "Her line ate 127 of 447 scoops (28%)"]
  expect pass_rows(tab) == ["Her own 29", "Bridget forked 1800 62", "Ethel 1814 36"]
  expect signs(tab)
    == ["Left tusk: 36 of 177 scoops", "No preference: none yet", "Right tusk: 91 of 270 scoops"]

  press_pupil(tab, "Bridget")
  expect pass_heading(tab) == ["Scoop 430", "Following"] and tab.value("Year") == "1850"
  expect summary(tab)[1] == "Her line ate 62 of 447 scoops (14%)"
}

test "Ethel is a pupil from the year of her lesson" {
  set_time_limit(120s)
  tab = open_onward("Ekua")
  tab.type("Year", "1813")
  expect pass_heading(tab)[0] == "Scoop 180" and tab.texts(css("#eaten-by strong")) == ["Ekua"]
  expect summary(tab) == ["1 heir, 1 living", "Her line ate 24 of 214 scoops (11%)"]
  expect tab.texts(css(".pupils .name")) == ["Her own", "Bridget"]
  expect tab.texts(css(".name-tag")) == ["Ekua", "Bridget"]

  tab.type("Year", "1814")
  expect summary(tab) == ["2 heirs, 2 living", "Her line ate 26 of 218 scoops (12%)"]
  expect pass_rows(tab) == ["Her own 15", "Bridget forked 1800 10", "Ethel 1814 1"]
  expect tab.texts(css(".name-tag")) == ["Ekua", "Bridget", "Ethel"]
}

test "Eshe's line ended in 1993, and Dagmar's has eaten under 1%" {
  set_time_limit(120s)
  tab = open_onward("Eshe")
  expect summary(tab) == ["Her line ended in 1993", "Her line ate 30 of 2,563 scoops (1%)"]
  tab.type("Year", "1994")
  expect summary(tab)[0] == "Her line ended in 1993"
  tab.type("Year", "1993")
  expect summary(tab)[0] == "No heirs yet"
  tab.type("Year", "2025")
  choose_passenger(tab, "Dagmar")
  expect summary(tab)[1] == "Her line ate 11 of 2,563 scoops (under 1%)"
}

test "Carol's line ate everything, and lighting all their names returns to the way out" {
  set_time_limit(120s)
  tab = open_onward("Carol")
  expect summary(tab) == ["89 heirs, 28 living", "Her line ate 2,563 of 2,563 scoops (100%)"]
  expect not tab.has_text(css("aside"), "Back to")
  press_pupil(tab, "Chausiku")
  expect tab.has_text(css("aside"), "Back to Carol")
  expect pass_rows(tab)
    == ["Her own 35", "Flora forked 1756 396", "Adia forked 1772 405", "Constance 1777 1,692"]

  tab.click("Light all their names")
  expect setting(tab) == ["Way out"]
    and tab.texts(css(".name-tag"))[..2] == ["1 Carol", "2 Chausiku"]
}

test "Onward follows the pointer, and goes back to the followed scoop when it leaves" {
  set_time_limit(120s)
  tab = open_card()
  point_on_chart(tab, door)
  tab.press_in("Onward", "enter")
  expect pass_heading(tab) == ["Scoop 1", "Click to follow"]
    and summary(tab)[0] == "89 heirs, 28 living"
  tab.hover(css("h1"))
  expect pass_heading(tab) == ["Scoop 2,175", "Following"] and summary(tab)[0] == "No heirs yet"
}

test "no other panel's button moves the switch, and nor does Escape" {
  set_time_limit(120s)
  tab = open_card(reduced_motion: true)
  tab.click("Onward")
  buttons = tab.texts(css(".panel button")).filter(it => it != "Light all their names")
  expect buttons.size == 6
  for button in buttons { tab.click(button) }
  tab.press("escape")
  expect setting(tab) == ["Onward"] and tab.is_visible("Floor lights are off")
}

test "the focus stays in the pass when the button that had it goes" {
  set_time_limit(120s)
  tab = open_onward("Chausiku")
  tab.press_in("Back to Carol", "enter")
  expect tab.is_focused(css(".pupils")) and tab.is_visible("89 heirs, 28 living")

  // Chausiku's third pupil is Constance, who has no third pupil.
  for key in ["tab", "enter", "tab", "tab", "enter"] { tab.press(key) }
  expect tab.is_focused(css(".pupils")) and tab.texts(css("#eaten-by strong")) == ["Constance"]
  for key in ["tab", "enter"] { tab.press(key) }
  expect tab.texts(css("#eaten-by strong")) == ["Ekua"] and tab.count(css("aside :focus")) == 1

  // The row that has the focus is now another pupil's, and mustn't keep Ekua's tooltip.
  wait(1s)
  expect tab.texts(css(":popover-open")).all(it => not it.contains("Constance taught"))
}

test "the invitation and the key explain whichever way the switch is set" {
  tab = open_card()
  expect tab.texts(css(".announcement strong")) == ["Point anywhere to light the way out."]
  expect not tab.is_visible("Bright: her line") and tab.count(css(".darkened")) == 0
  tab.click("Onward")
  expect tab.texts(css(".announcement strong")) == ["Point anywhere to see who came after."]
  expect tab.is_visible("Bright: her line") and tab.is_visible("Darker: everyone else")
  tab.click("Lights off")
  expect not tab.is_visible("Bright: her line")
}

test "flipping the switch changes nothing about a walk, the followed scoop or a year that's playing" {
  set_time_limit(120s)
  (flipped, untouched) = (open_card(), open_card())
  for tab in [flipped, untouched] {
    tab.set_frame_rate(4)
    tab.type("Year", "1780")
    tab.click("Earlier scoop")
    tab.click("By family")
    tab.click("Play")
  }

  for choice in ["Onward", "Way out", "Onward"] {
    wait(1010ms)
    flipped.click(choice)
    wait(500ms)
    expect flipped.count(css("#trail")) == 1 and flipped.is_visible("Pause")
    expect flipped.value("Year") == untouched.value("Year")
    expect pass_heading(flipped) == pass_heading(untouched)
    expect ring_center(flipped) == ring_center(untouched)
    expect scoop_centers(flipped) == scoop_centers(untouched)
  }
}
