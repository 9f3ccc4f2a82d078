import ./design { Cavity, Connector, Signal }
import ./gauges { Gauge }
import ./oracle { Sample }
import ./samples { design_of, pin_at, sample_frame }
import ./statements { Source }
import ./units { Milliamps }
import ./wiring { Standards }

// A battery that feeds a lamp, on the connector `socket`.
fn scooter(lamp: Milliamps, socket: Size = 1) -> Model {
  terminals = [pin_at(4, 0, is_supply: true), pin_at(2, socket, lamp)]
  Model { name: "scooter", connectors: [0, socket], terminals }
}

fn connector_at(point: Size, signal: Size?) -> Connector {
  declared = Source { file: "a", line: 1 }
  Connector { name: "C", point, housing: "X", declared, cavities: [Cavity { name: "1", signal }] }
}

fn plan_for(models: [Model]) -> List<Group> {
  gauges: List<Gauge> = [Gauge { area: 350, rating: 5000 }, Gauge { area: 500, rating: 8000 }]
  plan(Design {
    frame: sample_frame(),
    point_names: [],
    standards: Standards { gauges, pin_slack: 25, splice_slack: 10 },
    signals: [Signal { name: "12V", color: "red" }],
    connectors: [connector_at(4, 0), connector_at(2, 0), connector_at(2, 0), connector_at(3, none)],
    models,
  })
}

test "different loads share a harness if they need the same wire" {
  groups = plan_for([scooter(400), scooter(5001), scooter(5000), scooter(900)])
  expect groups.map(group => group.models) == [[0, 2, 3], [1]]
  expect groups.map(group => group.currents[0][0].load) == [5000, 5001]
}

test "a different connector needs its own harness, even if it has no wires" {
  blanked = Model { ..scooter(400), connectors: [0, 1, 3] }
  expect plan_for([scooter(400), scooter(400, socket: 2), blanked]).size == 3
}

test "the model that can't be built is named" {
  expect plan_for([scooter(400), scooter(8001)]) fails Unbuildable { model: 1, .. }
}

// Each model's wires, one model after another.
fn all_wires(sample: Sample) -> List<Wire> {
  groups = plan(design_of(sample.design_file()))
  var wires = List<Wire>()
  for model in 0..sample.models.size {
    group =
      groups.first_where(each => each.models.has(model)) else panic("each model has a harness")
    for net in group.harness.nets { wires.extend(net) }
  }

  wires
}

test "a size changes nothing but the thickness of the wires on its path" {
  set_time_limit(120s)
  var counts = Map<Text, Int>()
  for seed in 0..2000 {
    sample = oracle.mixed_sample(u64(seed))
    sized = sample.with_sizes(u64(seed))
    before = all_wires(sample) catch _ { continue }
    after = all_wires(sized) catch Unbuildable { fault, .. } {
      expect fault is :overloaded(_, _, _) | :unprotected(_, _, _)
      counts.increment("refused")
      continue
    }

    expect after.size == before.size
    for at, wire in after {
      if sized.size_between(wire.from.point, wire.to.point) is some(size) {
        expect wire == Wire { ..before[at], gauge: wire.gauge } and wire.gauge.area >= size
        counts.increment(if wire.gauge.area == size { "at its size" } else { "thicker" })
      } else {
        expect wire == before[at]
        counts.increment("on no such path")
      }
    }
  }

  // Otherwise the samples would leave out one of the outcomes.
  expect counts.size == 4 and counts.all((_, count) => count > 10)
}
