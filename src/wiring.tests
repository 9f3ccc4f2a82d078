import ./frame { CablePath }
import ./samples { fuse_at, fused_at, pin_at, sample_frame }
import ./units { Area }

fn standards() -> Standards {
  gauges: List<Gauge> = [Gauge { area: 350, rating: 5000 }, Gauge { area: 1500, rating: 15_000 }]
  Standards {
    gauges,
    ratings: [RatingRow { rating: 1000, carries: 750 }, RatingRow { rating: 7500, carries: 4000 }],
    pin_slack: 25,
    splice_slack: 10,
    fuse_slack: 7,
  }
}

fn net_for(pins: [Terminal], inline_fuses: [End]) -> Net {
  wire_signal(sample_frame(), standards(), 0, pins, inline_fuses)
}

fn wires_for(pins: [Terminal]) -> List<Wire> { net_for(pins, []).wires }

test "a wire gets the slack of both its ends, and of the paths that it takes" {
  wires = wires_for([pin_at(4, 0), pin_at(2, 1), pin_at(3, 2)])
  expect wires.map(wire => (wire.length, wire.slack)) == [(4135, 35), (55, 35), (88, 85)]
  expect wires_for([pin_at(2, 0), pin_at(2, 1)]).map(wire => wire.length) == [50]
}

test "a trunk is thicker than its branches if their loads add up to more" {
  pins = [pin_at(4, 0, is_supply: true), pin_at(2, 1, 5000), pin_at(3, 2, 1)]
  expect wires_for(pins).map(wire => wire.gauge.area) == [1500, 350, 350]
}

test "a signal with fewer than two pins needs no wire" {
  expect wires_for([]).is_empty() and wires_for([pin_at(1, 0, 900, is_supply: true)]).is_empty()
}

test "a load that nothing supplies is refused" {
  expect wires_for([pin_at(1, 0, 1)]) fails :no_supply(_)
  expect wires_for([pin_at(1, 0), pin_at(2, 1, 1)]) fails :no_supply(_)
}

test "a load that no wire in the table can carry is refused" {
  pins = [pin_at(4, 0, is_supply: true), pin_at(2, 1, 15_000), pin_at(3, 2, 1)]
  expect wires_for(pins) fails :overloaded(_, _, 15_001)
}

test "a wire of no length is refused" {
  tight = Standards { ..standards(), pin_slack: 0 }
  pins = [pin_at(2, 0), pin_at(2, 1)]
  expect wire_signal(sample_frame(), tight, 0, pins, []) fails :no_length(_, _)
}

fn Net.fuse_currents(self) -> List<Size?> { @currents.map(each => each.fuse_current) }

test "a wire is sized for the fuses on its stronger side" {
  pins = [fused_at(4, 0, 5000), fused_at(2, 1, 300), pin_at(3, 2, 300)]
  net = net_for(pins, [])
  expect net.fuse_currents() == [5000, 5000, 5300]
  expect net.wires.map(wire => wire.gauge.area) == [350, 350, 1500]
}

test "a pin's fuse may carry exactly its rating, in either direction" {
  is_reversed = each(false, true)
  for load in [2000, 2001] {
    for pair in [
      [fused_at(4, 0, 2000), pin_at(2, 1, load)],
      [fused_at(4, 0, 2000, load), fused_at(2, 1, 3000)],
    ] {
      pins = if is_reversed { [pair[1], pair[0]] } else { pair }
      if load == 2000 {
        expect wires_for(pins).size == 1
      } else {
        expect wires_for(pins) fails :fuse_overloaded(_, 2000, 2001)
      }
    }
  }
}

test "a lone pin has no wire for its fuse to be too large or too small for" {
  expect wires_for([fused_at(4, 0, each(1, 99_000), 900)]).is_empty()
}

test "each piece of a split wire has its own length and thickness, and the same load" {
  net = net_for([fused_at(4, 0, 15_000), pin_at(3, 1, 750)], [fuse_at(1, 3)])
  expect net.wires.map(wire => (wire.length, wire.slack)) == [(4132, 32), (85, 82)]
  expect net.wires.map(wire => wire.gauge.area) == [1500, 350]
  expect net.wires.map(wire => wire.fuse_rating) == [1000, none]
  expect net.currents.map(each => each.load) == [750, 750] and net.fuse_currents() == [15_000, 1000]
}

test "an in-line fuse passes no more than reaches it" {
  expect net_for([fused_at(4, 0, 3000), pin_at(3, 1, 751)], [fuse_at(1, 3)]).fuse_currents()
    == [3000, 3000]
  expect net_for([pin_at(4, 0), pin_at(3, 1)], [fuse_at(1, 3)]).fuse_currents() == [0, 0]
}

test "an in-line fuse limits the sum of the supplies behind it, and not each of them" {
  pins = [fused_at(2, 0, 900), fused_at(3, 1, 800), pin_at(4, 2, 100)]
  expect net_for(pins, [fuse_at(1, 0)]).fuse_currents() == [900, 900, 1700, 1000]
}

test "an in-line fuse needs a fused supply, but only where it's fitted" {
  pins = [pin_at(4, 0, is_supply: true), pin_at(3, 1, 750)]
  expect net_for(pins, [fuse_at(1, 3)]) fails :unfused(_)
  expect net_for(pins, [fuse_at(1, 2)]) == net_for(pins, [])
}

test "a piece of no length is refused" {
  tight = Standards { ..standards(), pin_slack: 0, fuse_slack: 0 }
  expect wire_signal(
    sample_frame(),
    tight,
    0,
    [pin_at(1, 0), pin_at(2, 1)],
    [fuse_at(1, 2)],
  ) fails :no_length(_, _)
}

// The sample frame, with one more path. That's from point 3 to point 5, and names `area`.
fn areas_for(pins: [Terminal], area: Area, inline_fuses: [End] = []) -> List<Area> {
  var frame = sample_frame()
  frame.add_path(3, CablePath { length: 0, area })

  // Neither of these is rated as high as the gauge below it.
  var tables = standards()
  tables.gauges.extend([Gauge { area: 500, rating: 2000 }, Gauge { area: 2500, rating: 3000 }])
  wire_signal(frame, tables, 0, pins, inline_fuses).wires.map(wire => wire.gauge.area)
}

test "a path's size is for the wires that run along it, and not those that only reach it" {
  expect areas_for([pin_at(4, 0), pin_at(5, 1)], 1500) == [1500]
  expect areas_for([pin_at(4, 0), pin_at(3, 1), pin_at(5, 2)], 1500) == [350, 350, 1500]
  expect areas_for([pin_at(5, 0), pin_at(5, 1)], 1500) == [350]
  expect areas_for([pin_at(4, 0), pin_at(5, 1)], 1500, [fuse_at(3, 5)]) == [350, 1500]
  expect areas_for([pin_at(4, 0), pin_at(5, 1)], 1500, [fuse_at(5, 3)]) == [1500, 350]
}

test "a wire is thicker than its path's size only if its load or its fuse current needs that" {
  (current, area) = each((2000, 500), (2001, 1500))
  expect areas_for([pin_at(4, 0, is_supply: true), pin_at(5, 1, current)], 500) == [area]
  expect areas_for([fused_at(4, 0, current), pin_at(5, 1)], 500) == [area]
}

test "a wire is never thinner than its path's size, even if only a thinner one is rated for it" {
  expect areas_for([pin_at(4, 0, is_supply: true), pin_at(5, 1, 3001)], 2500) fails :overloaded(
    _,
    _,
    3001,
  )
  expect areas_for([fused_at(4, 0, 3001), pin_at(5, 1)], 2500) fails :unprotected(_, _, 3001)
}
