import ./samples { elephant }

test "of those born in one year, the living sort last, even after a death in the last year" {
  lives: List<(Int, Int?)> = [(1957, none), (1958, 1999), (1958, 2025), (1958, none), (1959, 1960)]
  keys = lives.map(((born, died)) => sort_key_of(elephant("Ada", born, born, died, none)))
  for i in 1..keys.size { expect keys[i - 1] < keys[i] }
}
