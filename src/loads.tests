import ./routing
import ./samples { pin_at, sample_frame }

fn wire_loads(pins: [Terminal]) -> List<Size> {
  routed = routing.route(sample_frame(), 0, pins)
  copy of_links(routed.tree, routed.terminals)[1..]
}

test "the wire from a supply carries every load, and a branch only its own" {
  pins = [pin_at(4, 0, is_supply: true), pin_at(2, 1, 300), pin_at(3, 2, 40)]
  expect wire_loads(pins) == [340, 300, 40]
}

test "current can flow toward the frame's root" {
  pins = [pin_at(4, 0, 5000), pin_at(2, 1, 300), pin_at(3, 2, is_supply: true)]
  expect wire_loads(pins) == [5000, 300, 5300]
}

test "either of two supplies may have to feed everything, even the other one" {
  pins = [pin_at(4, 0, 2000, is_supply: true), pin_at(2, 1, is_supply: true), pin_at(3, 2, 40)]
  expect wire_loads(pins) == [2000, 2040, 40]
}
