import ./samples { fuse_at, pin_at, sample_frame }

fn label(end: End) -> Text {
  match end.joint {
    :pin(_) => "pin{end.point}"
    :splice => "splice{end.point}"
    :fuse(toward) => "{end.point}>{toward}"
  }
}

// Routes a signal that has a pin at each of these points, and lists its wires once they're cut.
fn wires_for(points: [Size], fuses: [End]) -> Text {
  pins = List.filled_by(points.size, at => pin_at(points[at], at))
  cut = fit(routing.route(sample_frame(), 0, pins), sample_frame(), fuses)
  labels = cut.terminals.map(terminal => label(terminal.end))
  wires = List.filled_by(labels.size, link => "{labels[cut.tree.parents[link]]}-{labels[link]}")
  wires[1..].join(" ")
}

test "a fuse is fitted only if its signal takes that path" {
  expect wires_for([4, 2], [fuse_at(1, 3), fuse_at(3, 1)]) == "pin4-pin2"
  expect wires_for([1, 1], [fuse_at(1, 0), fuse_at(1, 2)]) == "pin1-pin1"
  expect wires_for([1], [fuse_at(1, 0)]) == ""
}

test "the pieces run in order, both toward the frame's root and away from it" {
  fuses = [fuse_at(0, 1), fuse_at(4, 0), fuse_at(2, 1), fuse_at(1, 0), fuse_at(0, 4)]
  expect wires_for([4, 2], fuses) == "pin4-4>0 4>0-0>4 0>4-0>1 0>1-1>0 1>0-2>1 2>1-pin2"
  expect wires_for([2, 4], fuses) == "pin2-2>1 2>1-1>0 1>0-0>1 0>1-0>4 0>4-4>0 4>0-pin4"
}

test "the splices stay, and the pieces take their wire's place" {
  expect wires_for([4, 4, 2, 3], [fuse_at(1, 2), fuse_at(4, 0)])
    == "splice1-4>0 4>0-splice4 splice4-pin4 splice4-pin4 splice1-1>2 1>2-pin2 splice1-pin3"
}
