// Each family's color comes in three shades, so that neighboring elephants can be told apart.
import ./grid { Point }
import ./herd { Herd }
import ./hollow { Hollow }
import ./record { Record }

// She differs from her teacher, who's beside her in the cave, and from the relative before her,
// who's beside her in the family's chamber.
pub fn shades_of(herd: Herd) -> List<Int> {
  var shades = List<Int>()
  for id, elephant in herd.members {
    relative = herd.members[..id].find_last_where(it => it.family == elephant.family)
    used = [elephant.teacher, relative].filter_map(other => shades[try other])
    shades.push([0, 1].first_where(it => not used.has(it)) else 2)
  }

  shades
}

// A line between two scoops, which shows once the later of them has been eaten.
pub data Seam { later: Int, ends: List<Point> }

// In a chamber she has more neighbors than there are shades, so a seam parts her from any who look
// the same.
pub fn seams_in(record: Record, hollow: Hollow) -> List<Seam> {
  (members, shades) = (record.herd.members, shades_of(record.herd))
  var seams = List<Seam>()
  for later, cell in hollow.cells {
    for beside in cell.neighbors() {
      earlier = hollow.scoop_at(beside) else continue
      (one, other) = (record.scoops[later].eater, record.scoops[earlier].eater)
      look_alike = members[one].family == members[other].family and shades[one] == shades[other]
      if earlier < later and one != other and look_alike {
        seams.push(Seam { later, ends: cell.border_with(beside) })
      }
    }
  }

  seams
}
