import ./aircraft { seating }
import ./arrangement { Arrangement }
import ./fresh { fresh_in }
import ./invention { invented }
import ./route { route_from }

// No sign is larger than this, in any year or window.
fn taken_in(shown: Arrangement) -> List<Area> {
  match shown {
    :cave => []
    :chambers(grouping) =>
      grouping.chambers().map(it => Area { center: it.sign, width: 525, height: 114 })
    :cabin => [seating]
  }
}

// Room is scarcest at the lettering of a phone, which is 54.
test "every route's tags find room on the chart, off the seats, the signs and each other" {
  set_time_limit(120s)
  (shown, font_size) = (arrangement.all[each(0..arrangement.all.size)], each(26, 54))
  (layout, taken) = (shown.lay_out(invented), taken_in(shown))
  for scoop in 0..invented.scoops.size {
    stops = route_from(invented, scoop).stops.reversed()
    tags = List.filled_by(stops.size, i => {
      area_for("{i + 1} {invented.eater_of(stops[i]).name}", layout.center_of(stops[i]), font_size)
    })

    placed = place(tags, taken, layout.hollow, layout.way_out(scoop))
    for i, spot in placed {
      expect spot.is_on_chart() and not taken.any(it => it.overlaps(spot))
      expect not placed[..i].any(it => it.overlaps(spot))
    }
  }
}

// They're placed in order, so this covers the years when she had only some of her pupils.
test "in Onward, every scoop's tags find room for its eater and all her pupils" {
  set_time_limit(120s)
  (shown, font_size) = (arrangement.all[each(0..arrangement.all.size)], each(26, 54))
  (layout, taken) = (shown.lay_out(invented), taken_in(shown))
  firsts = invented.scoops_by_eater().map(it => it[0])
  for scoop, eaten in invented.scoops {
    named = [scoop] + firsts.filter(it => invented.eater_of(it).teacher == eaten.eater)
    tags = named.map(it => area_for(invented.eater_of(it).name, layout.center_of(it), font_size))
    expect place(tags, taken, layout.hollow, layout.way_out(scoop)).size == named.size
  }
}

test "in the busiest year, on a phone, the tags of each elephant's route find room off the sparkles" {
  set_time_limit(120s)
  shown = arrangement.all[each(0..arrangement.all.size)]
  (layout, taken) = (shown.lay_out(invented), taken_in(shown))
  busiest = invented.scoops.max_by(
    scoop => invented.scoops.count(it => it.year == scoop.year)
  )?.year else panic("the cave is empty")
  marks = fresh_in(invented, busiest).scoops
    .map(it => Area { center: layout.center_of(it), width: 76, height: 76 })
  for hers in invented.scoops_by_eater() {
    lit = hers.last_where(it => invented.scoops[it].year <= busiest) else continue
    stops = route_from(invented, lit).stops.reversed()
    tags = List.filled_by(stops.size, i => {
      area_for("{i + 1} {invented.eater_of(stops[i]).name}", layout.center_of(stops[i]), 54)
    })

    for spot in place(tags, taken, layout.hollow, layout.way_out(lit), marks: marks) {
      expect not marks.any(it => it.overlaps(spot))
    }
  }
}
