import ./samples { pin_at, sample_frame }

fn standards() -> Standards {
  gauges: List<Gauge> = [Gauge { area: 350, rating: 5000 }, Gauge { area: 1500, rating: 15_000 }]
  Standards { gauges, pin_slack: 25, splice_slack: 10 }
}

fn wires_for(pins: [Terminal]) -> List<Wire> {
  wire_signal(sample_frame(), standards(), 0, pins).wires
}

test "a wire gets the slack of both its ends, and of the paths that it takes" {
  wires = wires_for([pin_at(4, 0), pin_at(2, 1), pin_at(3, 2)])
  expect wires.map(wire => (wire.length, wire.slack)) == [(4135, 35), (55, 35), (88, 85)]
  expect wires_for([pin_at(2, 0), pin_at(2, 1)]).map(wire => wire.length) == [50]
}

test "a trunk is thicker than its branches if their loads add up to more" {
  pins = [pin_at(4, 0, is_supply: true), pin_at(2, 1, 5000), pin_at(3, 2, 1)]
  expect wires_for(pins).map(wire => wire.gauge.area) == [1500, 350, 350]
}

test "a signal with fewer than two pins needs no wire" {
  expect wires_for([]).is_empty() and wires_for([pin_at(1, 0, 900, is_supply: true)]).is_empty()
}

test "a load that nothing supplies is refused" {
  expect wires_for([pin_at(1, 0, 1)]) fails :no_supply(_)
  expect wires_for([pin_at(1, 0), pin_at(2, 1, 1)]) fails :no_supply(_)
}

test "a load that no wire in the table can carry is refused" {
  pins = [pin_at(4, 0, is_supply: true), pin_at(2, 1, 15_000), pin_at(3, 2, 1)]
  expect wires_for(pins) fails :overloaded(_, _, 15_001)
}

test "a wire of no length is refused" {
  tight = Standards { ..standards(), pin_slack: 0 }
  expect wire_signal(sample_frame(), tight, 0, [pin_at(2, 0), pin_at(2, 1)]) fails :no_length(_, _)
}
