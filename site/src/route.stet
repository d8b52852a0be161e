// The way from a scoop back to the entrance, and the elephants that it passes through.
import ./herd { Elephant }
import ./record { Record }

pub data Route {
  // Every scoop on the way out, from the chosen one to the entrance.
  steps: List<Int>,
  // The step at which the route enters each elephant's part of the cave. Her name is shown there.
  stops: List<Int>,
}

// This is written from the dates alone, so that it shares no mistake with the herd's own checks.
spec fn lives_overlap(a: Elephant, b: Elephant) -> Bool {
  a.born <= (b.died else a.born) and b.born <= (a.died else b.born)
}

pub fn route_from(record: Record, scoop: Int) -> Route {
  require 0 <= scoop < record.scoops.size

  // It's an unbroken walk from the scoop to the entrance, through salt that was eaten earlier.
  claim result.steps.first() == scoop and result.steps.last() == 0
  claim is_walk(record, result.steps)

  // It names whoever ate the scoop, her teacher, and so on back to the first elephant.
  claim result.stops.first() == scoop
  claim record.scoops[result.stops[result.stops.size - 1]].eater == 0
  claim is_line_of_teachers(record, result.stops)

  // It passes through nobody else's salt, and each name is on the route.
  claim every step in result.steps {
    any stop in result.stops { record.scoops[stop].eater == record.scoops[step].eater }
  }

  claim every stop in result.stops { result.steps.has(stop) }

  // Nobody on it learned the way from an elephant that she could never have met.
  claim every i in 1..result.stops.size {
    lives_overlap(record.eater_of(result.stops[i - 1]), record.eater_of(result.stops[i]))
  }

  var steps: List<Int> = [scoop], stops: List<Int> = [scoop], here = scoop
  while record.scoops[here].from is some(next) {
    invariant 0 <= here < record.scoops.size
    invariant steps.first() == scoop and steps.last() == here and is_walk(record, steps)
    invariant stops.first() == scoop and is_line_of_teachers(record, stops)
    invariant here <= stops[stops.size - 1] < record.scoops.size
    invariant record.scoops[stops[stops.size - 1]].eater == record.scoops[here].eater

    if record.scoops[next].eater != record.scoops[here].eater { stops.push(next) }
    steps.push(next)
    here = next
  }

  Route { steps, stops }
}

spec fn is_walk(record: Record, steps: [Int]) -> Bool {
  every i in 1..steps.size {
    0 <= steps[i] < steps[i - 1] < record.scoops.size
      and record.cave.cells[steps[i - 1]].touches(record.cave.cells[steps[i]])
  }
}

spec fn is_line_of_teachers(record: Record, stops: [Int]) -> Bool {
  every i in 1..stops.size {
    0 <= stops[i] < stops[i - 1] < record.scoops.size
      and record.eater_of(stops[i - 1]).teacher == record.scoops[stops[i]].eater
  }
}

// The scoop itself, or if it hasn't been eaten yet, the farthest that its route has been dug.
pub fn farthest_toward(record: Record, scoop: Int, eaten: Int) -> Int? {
  claim (result is none) == (eaten <= 0)
  claim if scoop < eaten { result == scoop }
  claim if result is some(farthest) {
    steps = route_from(record, scoop).steps
    farthest < eaten
      and steps.has(farthest)
      and every step in steps { step >= eaten or step <= farthest }
  }

  route_from(record, scoop).steps.first_where(step => step < eaten)
}
