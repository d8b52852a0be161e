// Each family's color comes in three shades, so that neighboring elephants can be told apart.
import ./herd { Herd }

// She differs from her teacher, who's beside her in the cave, and from the relative before her,
// who's beside her in the family's chamber.
pub fn shades_of(herd: Herd) -> List<Int> {
  var shades = List<Int>()
  for id, elephant in herd.members {
    relative = herd.members[..id].find_last_where(it => it.family == elephant.family)
    used = [elephant.teacher, relative].filter_map(other => shades[try other])
    shades.push([0, 1].first_where(it => not used.has(it)) else 2)
  }

  shades
}
