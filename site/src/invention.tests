import ./mountain

test "any seed gives three centuries of digging, all inside the mountain" {
  record = invent(each(1, 2, 559))
  expect record.scoops[0].year == 1726 and record.scoops.last()?.year == 2025
  expect record.cave.cells.all(cell => mountain.has_salt_at(cell.center()))
}

test "every elephant on the card ate something, and has her own name" {
  members = invented.herd.members
  expect Set.of(invented.scoops.map(it => it.eater)).size == members.size
  expect Set.of(members.map(it => it.name)).size == members.size
}

test "two elephants' parts of the cave meet only if one taught the other" {
  for id, cell in invented.cave.cells {
    for other in cell.neighbors().filter_map(it => invented.cave.scoop_at(it)) {
      (a, b) = (invented.scoops[id].eater, invented.scoops[other].eater)
      expect a == b or invented.herd.members[max(a, b)].teacher == min(a, b)
    }
  }
}

test "a tunnel is continued at most once, so any other pupil makes a fork" {
  followed = invented.herd.members.filter(it => it.habit == :followed).map(it => it.teacher)
  expect Set.of(followed).size == followed.size
  expect invented.herd.members.any(it => it.habit == :forked)
}

// The pass lists pupils by their positions, and a pupil's row and tag both need a scoop of hers.
test "the elephants are in the order that they were taught, and each ate in the year of her lesson" {
  lessons = invented.herd.members.map(it => it.learned)
  expect lessons == lessons.sorted()
  expect invented.scoops_by_eater().map(it => invented.scoops[it[0]].year) == lessons
}
