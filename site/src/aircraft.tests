import test_tabs { BoundingBox, css, wait }
import ./measuring { boxes_on_chart }
import ./opening { open_card }
import ./passengers { passengers_of }
import ./reading { ring_center, salt_of }

with test_tabs

fn area_of(box: BoundingBox) -> Area {
  Area {
    center: Point(grid.rounded(box.x + box.width / 2.0), grid.rounded(box.y + box.height / 2.0)),
    width: grid.rounded(box.width),
    height: grid.rounded(box.height),
  }
}

test "all of each elephant's salt is on one cushion, whose row and letter are those of her seat" {
  set_time_limit(120s)
  tab = open_card(reduced_motion: true)
  tab.click("Seating plan")
  wait(2s)
  cushions = boxes_on_chart(tab, ".cushion").map(area_of)
  (numbers, letters) = (".backdrop text:not(.letter)", ".backdrop .letter")
  (number_spots, letter_spots) =
    (boxes_on_chart(tab, numbers).map(area_of), boxes_on_chart(tab, letters).map(area_of))
  (number_texts, letter_texts) = (tab.texts(css(numbers)), tab.texts(css(letters)))

  for passenger in passengers_of(invented) {
    salt = salt_of(tab, passenger.id).map(it => Area { center: it.center, width: 0, height: 0 })
    hers = cushions.filter(cushion => salt.all(it => it.overlaps(cushion)))
    expect hers.size == 1 and salt.size == passenger.scoops

    row = number_spots.find_where(it => (it.center.x - hers[0].center.x).abs() < 20)
      else panic("her row has no number")
    letter = letter_spots.find_where(it => (it.center.y - hers[0].center.y).abs() < 20)
      else panic("her seat has no letter")
    expect "{number_texts[row]}{letter_texts[letter]}" == passenger.seat
  }
}

test "the followed scoop sits in the seat that its boarding pass gives" {
  tab = open_card(reduced_motion: true)
  tab.click(css(".lessons li:nth-child(2) button"))
  tab.click("Seating plan")
  expect tab.texts(css(".seat")) == ["Seat 2C"]

  row_x = tab.attribute(css("#chart text", text: "2"), "x")?.to_int() else 0
  letter_y = tab.attribute(css("#chart text", text: "C"), "y")?.to_int() else 0
  expect (ring_center(tab).x - row_x).abs() <= 42 and (ring_center(tab).y - letter_y).abs() <= 50
}
