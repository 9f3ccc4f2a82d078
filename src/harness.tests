import ./design { Cavity, Connector, Signal }
import ./gauges { Gauge }
import ./samples { pin_at, sample_frame }
import ./units { Milliamps }
import ./wiring { Standards }

// A battery that feeds a lamp, on the connector `socket`.
fn scooter(lamp: Milliamps, socket: Size = 1) -> Model {
  terminals = [pin_at(4, 0, is_supply: true), pin_at(2, socket, lamp)]
  Model { name: "scooter", connectors: [0, socket], terminals }
}

fn connector_at(point: Size, signal: Size?) -> Connector {
  Connector { name: "C", point, housing: "X", cavities: [Cavity { name: "1", signal }] }
}

fn plan_for(models: [Model]) -> List<Group> {
  gauges: List<Gauge> = [Gauge { area: 350, rating: 5000 }, Gauge { area: 500, rating: 8000 }]
  plan(Design {
    frame: sample_frame(),
    point_names: [],
    standards: Standards { gauges, pin_slack: 25, splice_slack: 10 },
    signals: [Signal { name: "12V", color: "red" }],
    connectors: [connector_at(4, 0), connector_at(2, 0), connector_at(2, 0), connector_at(3, none)],
    models,
  })
}

test "different loads share a harness if they need the same wire" {
  groups = plan_for([scooter(400), scooter(5001), scooter(5000), scooter(900)])
  expect groups.map(group => group.models) == [[0, 2, 3], [1]]
  expect groups.map(group => group.currents[0][0].load) == [5000, 5001]
}

test "a different connector needs its own harness, even if it has no wires" {
  blanked = Model { ..scooter(400), connectors: [0, 1, 3] }
  expect plan_for([scooter(400), scooter(400, socket: 2), blanked]).size == 3
}

test "the model that can't be built is named" {
  expect plan_for([scooter(400), scooter(8001)]) fails Unbuildable { model: 1, .. }
}
