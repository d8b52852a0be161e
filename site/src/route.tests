import ./samples { small_record }

test "a route follows the tunnel back, and leaves out a fork beside it" {
  expect route_from(small_record(), 6) == Route { steps: [6, 5, 3, 2, 1, 0], stops: [6, 5, 2] }
}

test "a route from a fork joins the teacher's tunnel partway along" {
  expect route_from(small_record(), 4) == Route { steps: [4, 1, 0], stops: [4, 1] }
}

test "the entrance is its own route" {
  expect route_from(small_record(), 0) == Route { steps: [0], stops: [0] }
}

test "before a scoop is eaten, its route ends where the digging has got to" {
  expect [7, 6, 5, 1, 0].map(eaten => farthest_toward(small_record(), 6, eaten))
    == [6, 5, 3, 0, none]
}
