import ./samples { fuse_at, route_through, sample_frame, wires_of }

fn split_wires(points: [Size], inline_fuses: [End]) -> Text {
  wires_of(split_at_fuses(route_through(points), sample_frame(), inline_fuses))
}

test "a fuse is fitted only if its signal takes that path" {
  expect split_wires([4, 2], [fuse_at(1, 3), fuse_at(3, 1)]) == "pin4-pin2"
  expect split_wires([1, 1], [fuse_at(1, 0), fuse_at(1, 2)]) == "pin1-pin1"
  expect split_wires([1], [fuse_at(1, 0)]) == ""
}

test "the pieces run in order, both toward the frame's root and away from it" {
  inline_fuses = [fuse_at(0, 1), fuse_at(4, 0), fuse_at(2, 1), fuse_at(1, 0), fuse_at(0, 4)]
  expect split_wires([4, 2], inline_fuses) == "pin4-4>0 4>0-0>4 0>4-0>1 0>1-1>0 1>0-2>1 2>1-pin2"
  expect split_wires([2, 4], inline_fuses) == "pin2-2>1 2>1-1>0 1>0-0>1 0>1-0>4 0>4-4>0 4>0-pin4"
}

test "the splices stay, and the pieces take their wire's place" {
  expect split_wires([4, 4, 2, 3], [fuse_at(1, 2), fuse_at(4, 0)])
    == "splice1-4>0 4>0-splice4 splice4-pin4 splice4-pin4 splice1-1>2 1>2-pin2 splice1-pin3"
}
