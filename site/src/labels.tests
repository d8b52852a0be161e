import ./aircraft { seating }
import ./cabin
import ./invention { invented }
import ./route { route_from }

// Room is scarcest in the seating plan, at the lettering of a phone.
test "every route's tags find room on the chart, off the seats and off each other" {
  set_time_limit(120s)
  layout = cabin.fill(invented)
  for scoop in 0..invented.scoops.size {
    stops = route_from(invented, scoop).stops.reversed()
    tags = List.filled_by(stops.size, i => {
      area_for("{i + 1} {invented.eater_of(stops[i]).name}", layout.center_of(stops[i]), 54)
    })

    placed = place(tags, [seating], layout.hollow, layout.way_out(scoop))
    for i, spot in placed {
      expect spot.is_on_chart() and not spot.overlaps(seating)
      expect not placed[..i].any(it => it.overlaps(spot))
    }
  }
}
