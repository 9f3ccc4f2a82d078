import ./samples { route_through, wires_of }

test "two pins get one wire, whatever forks it passes" {
  expect wires_of(route_through([2, 4])) == "pin2-pin4"
  expect wires_of(route_through([3, 0])) == "pin3-pin0"
  expect wires_of(route_through([2, 2])) == "pin2-pin2"
}

test "a lone pin gets no wire" { expect wires_of(route_through([3])) == "" }

test "a splice goes where the signal forks" {
  expect wires_of(route_through([4, 2, 3])) == "splice1-pin4 splice1-pin2 splice1-pin3"
}

test "a pin on the way to another is spliced in, so no pin takes two wires" {
  expect wires_of(route_through([0, 1, 2])) == "splice1-pin0 splice1-pin1 splice1-pin2"
  expect wires_of(route_through([2, 2, 2])) == "splice2-pin2 splice2-pin2 splice2-pin2"
}

test "splices on either side of the root are joined by one wire" {
  expect wires_of(route_through([4, 4, 2, 3]))
    == "splice1-splice4 splice4-pin4 splice4-pin4 splice1-pin2 splice1-pin3"
}
