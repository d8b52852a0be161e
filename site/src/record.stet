// The record of who ate each scoop of the cave, and when.
import ./grid { Cell }
import ./herd { Elephant, Habit, Herd, has_habits }
import ./hollow { Hollow }
import ./mountain

// A seat in the cabin has to hold all the salt that its elephant ate.
pub const most_scoops_in_a_life = 42

// `from` is the scoop that she stood in to reach this one. The entrance, scoop 0, has none.
pub data Scoop { eater: Int, year: Int, from: Int? }

pub type Record {
  pub readonly herd: Herd,
  pub readonly scoops: List<Scoop>,
  pub readonly cave: Hollow,
}
  // The cave is the salt that was eaten, and nothing else.
  claim @cave.cells.size == @scoops.size
  claim every id in 0..@scoops.size { could_be_eaten(@scoops[id], @herd.members) }
  claim every id in 0..@scoops.size {
    could_be_reached(@scoops[id], @cave.cells[id], id, @scoops, @cave.cells, @herd.members)
  }
  claim every later in 0..@scoops.size {
    every earlier in 0..later { @scoops[earlier].year <= @scoops[later].year }
  }
  claim every elephant: Int {
    @scoops.count(it => it.eater == elephant) <= most_scoops_in_a_life
  }

fn could_be_eaten(scoop: Scoop, members: [Elephant]) -> Bool {
  0 <= scoop.eater < members.size and members[scoop.eater].knows_way_in(scoop.year)
}

// She stood right beside it, in a part of the cave that she or her teacher had already dug. Only
// the first elephant ever began from outside, and she began at the entrance.
fn could_be_reached(
  scoop: Scoop,
  cell: Cell,
  id: Int,
  scoops: [Scoop],
  cells: [Cell],
  members: [Elephant],
) -> Bool {
  from = scoop.from else return id == 0 and scoop.eater == 0 and cell == mountain.entrance
  0 <= from < id
    and cell.touches(cells[from])
    and (scoops[from].eater == scoop.eater or members[scoop.eater].teacher == scoops[from].eater)
}

pub type ImpossibleScoop = nobody_there | out_of_reach | out_of_order | one_too_many

pub fn Record.new() -> Record { Record { herd: Herd(), scoops: [], cave: Hollow() } }

pub fn Record.add_elephant(edit self, calf: Elephant) { @herd.add(calf) }

pub fn Record.set_habits(edit self, habits: [Habit]) {
  claim has_habits(@herd.members, old @herd.members, habits)
  claim @scoops == old @scoops and identical(@cave, old @cave)

  @herd.set_habits(habits)
}

pub fn Record.add_scoop(edit self, scoop: Scoop, cell: Cell) {
  claim if fails { identical(self, old self) } else { @scoops == old @scoops + [scoop] }
  claim if succeeds {
    @cave.cells == old @cave.cells + [cell] and identical(@herd, old @herd)
  }

  if not could_be_eaten(scoop, @herd.members) { fail ImpossibleScoop.nobody_there }
  if not could_be_reached(scoop, cell, @scoops.size, @scoops, @cave.cells, @herd.members) {
    fail ImpossibleScoop.out_of_reach
  }

  if @scoops.last() is some(last) and last.year > scoop.year { fail ImpossibleScoop.out_of_order }
  if @scoops.count(it => it.eater == scoop.eater) >= most_scoops_in_a_life {
    fail ImpossibleScoop.one_too_many
  }

  @cave.dig(cell)
  @scoops.push(scoop)
}

pub fn Record.eater_of(self, scoop: Int) -> read Elephant { @herd.members[@scoops[scoop].eater] }

// How many scoops had been eaten by the end of the year. They're the first ones in `scoops`.
pub fn Record.eaten_by(self, year: Int) -> Int {
  claim 0 <= result <= @scoops.size
  claim every id in 0..@scoops.size { (id < result) == (@scoops[id].year <= year) }

  @scoops.find_where(scoop => scoop.year > year) else @scoops.size
}

// Each elephant's scoops, oldest first.
pub fn Record.scoops_by_eater(self) -> List<List<Int>> {
  // The chart draws from these lists, so each scoop has to be in just one, and just once.
  claim result.size == @herd.members.size
  claim every id in 0..@scoops.size { result[@scoops[id].eater].has(id) }
  claim every eater in 0..result.size {
    hers = result[eater]
    every i in 0..hers.size {
      0 <= hers[i] < @scoops.size
        and @scoops[hers[i]].eater == eater
        and (i == 0 or hers[i - 1] < hers[i])
    }
  }

  var lists = List.filled(@herd.members.size, List<Int>())
  for id, scoop in @scoops { lists[scoop.eater].push(id) }
  lists
}
