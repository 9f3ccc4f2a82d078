import ./samples { pin_at, sample_frame }

fn label(end: End) -> Text {
  match end.joint {
    :pin(_) => "pin{end.point}"
    :splice => "splice{end.point}"
    :fuse(_) => "fuse{end.point}"
  }
}

// Routes a signal that has a pin at each of these points, and lists its wires.
fn wires_for(points: [Size]) -> Text {
  var pins = List<Terminal>(), wires = List<Text>()
  for connector, point in points { pins.push(pin_at(point, connector)) }

  routed = route(sample_frame(), 0, pins)
  for link in 1..routed.tree.size() {
    from = routed.terminals[routed.tree.parents[link]]
    wires.push("{label(from.end)}-{label(routed.terminals[link].end)}")
  }

  wires.join(" ")
}

test "two pins get one wire, whatever forks it passes" {
  expect wires_for([2, 4]) == "pin2-pin4"
  expect wires_for([3, 0]) == "pin3-pin0"
  expect wires_for([2, 2]) == "pin2-pin2"
}

test "a lone pin gets no wire" { expect wires_for([3]) == "" }

test "a splice goes where the signal forks" {
  expect wires_for([4, 2, 3]) == "splice1-pin4 splice1-pin2 splice1-pin3"
}

test "a pin on the way to another is spliced in, so no pin takes two wires" {
  expect wires_for([0, 1, 2]) == "splice1-pin0 splice1-pin1 splice1-pin2"
  expect wires_for([2, 2, 2]) == "splice2-pin2 splice2-pin2 splice2-pin2"
}

test "splices on either side of the root are joined by one wire" {
  expect wires_for([4, 4, 2, 3])
    == "splice1-splice4 splice4-pin4 splice4-pin4 splice1-pin2 splice1-pin3"
}
