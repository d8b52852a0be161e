// How one elephant digs. She drives a tunnel into open rock, and then spends the rest of her life
// widening it.
import math { pi }
import random { Rng }
import ./grid { Cell, Point }
import ./mountain
import ./record { Record, Scoop }

// A wall to start on: the scoop to stand in, and the way to face.
pub data Wall { scoop: Int, bearing: F64 }

// A cell to eat, and the scoop to reach it from.
data Bite { cell: Cell, from: Int? }

pub type Digger {
  elephant: Int,
  goal: Point,
  // The end of her tunnel.
  face: Wall,
  tunnel: List<Point>,
  cells_to_go: Int,
  pub readonly scoops: List<Int>,
}

pub fn Digger.new(elephant: Int, start: Wall, goal: Point, length: Int) -> Digger {
  Digger { elephant, goal, face: start, tunnel: [], cells_to_go: length, scoops: [] }
}

pub fn Digger.has_finished_tunnel(self) -> Bool { @cells_to_go == 0 }

// Adds her next scoop to the record, unless she's walled in.
pub fn Digger.eat(edit self, edit record: Record, year: Int, edit rng: Rng) {
  bite = @next_bite(record, edit rng) else return
  @scoops.push(record.scoops.size)
  record.add_scoop(Scoop { eater: @elephant, year, from: bite.from }, bite.cell)
}

fn Digger.next_bite(edit self, record: Record, edit rng: Rng) -> Bite? {
  if record.scoops.is_empty() { return Bite { cell: mountain.entrance, from: none } }
  if @cells_to_go > 0 and @advance(record, edit rng) is some(bite) { return bite }
  @cells_to_go = 0
  @widen(record, edit rng)
}

fn Digger.advance(edit self, record: Record, edit rng: Rng) -> Bite? {
  here = record.cave.cells[@face.scoop].center()
  drift = @face.bearing + 0.24 * rng.normal()
  bearing = try [drift, drift - 0.17, drift + 0.17].max_by(it => appeal(record, here, it, @goal))

  // The wobble lets a tunnel run between the honeycomb's six directions.
  aim = here.moved(bearing + rng.float() - 0.5, 30.0)
  bite = try @bites_from(record, @face.scoop).min_by(it => it.cell.center().distance_to(aim))
  @face = Wall { scoop: record.scoops.size, bearing }
  @tunnel.push(bite.cell.center())
  @cells_to_go -= 1
  bite
}

// She keeps close to her tunnel, and favors its middle, which swells into a small room.
fn Digger.widen(self, record: Record, edit rng: Rng) -> Bite? {
  spot = try @tunnel.get((rng.below(@tunnel.size + 1) + rng.below(max(@tunnel.size, 1))) / 2)
  bites = @scoops.flat_map(scoop => @bites_from(record, scoop))
  bites.min_by(it => it.cell.center().distance_to(spot))
}

fn Digger.bites_from(self, record: Record, from: Int) -> List<Bite> {
  cells = record.cave.cells[from].neighbors().filter(cell => @may_eat(record, cell))
  cells.map(cell => Bite { cell, from })
}

// She leaves a wall between herself and all but her teacher and pupils, so the cave stays a tree.
fn Digger.may_eat(self, record: Record, cell: Cell) -> Bool {
  is_solid(record, cell) and cell.neighbors().all(beside => {
    scoop = record.cave.scoop_at(beside) else return true
    other = record.scoops[scoop].eater
    other == @elephant
      or record.herd.members[other].teacher == @elephant
      or record.herd.members[@elephant].teacher == other
  })
}

fn is_solid(record: Record, cell: Cell) -> Bool {
  record.cave.scoop_at(cell) is none and mountain.has_salt_at(cell.center())
}

// How many cells of untouched rock lie ahead, as an average over a fan of bearings.
fn room_ahead(record: Record, from: Point, bearing: F64) -> F64 {
  farthest = 14
  var room = 0
  for turn in [-0.9, -0.45, 0.0, 0.45, 0.9] {
    for step in 1..=farthest {
      ahead = from.moved(bearing + turn, F64(step * grid.cell_width))
      if not is_solid(record, grid.cell_near(ahead)) { break }
      room += 1
    }
  }

  F64(room) / 5.0
}

// An elephant likes open rock, and the way that her family has always gone.
fn appeal(record: Record, from: Point, bearing: F64, goal: Point) -> F64 {
  room_ahead(record, from, bearing) + 1.5 * (bearing - from.bearing_to(goal)).cos()
}

pub fn Wall.appeal(self, record: Record, goal: Point) -> F64 {
  appeal(record, record.cave.cells[@scoop].center(), @bearing, goal)
}

pub fn Wall.has_room(self, record: Record) -> Bool {
  room_ahead(record, record.cave.cells[@scoop].center(), @bearing) >= 5.0
}

// Where a pupil would carry this tunnel on.
pub fn Digger.end_wall(self, record: Record) -> Wall? {
  beyond = record.cave.cells[@face.scoop].center().moved(@face.bearing, 100.0)
  scoop = try @scoops.min_by(it => record.cave.cells[it].center().distance_to(beyond))
  Wall { scoop, bearing: @face.bearing }
}

// Where a pupil could fork off it.
pub fn Digger.side_walls(self) -> List<Wall> {
  @scoops.flat_map(scoop => [-0.4 * pi, 0.4 * pi].map(turn => Wall {
    scoop,
    bearing: @face.bearing + turn,
  }))
}
