// What the engineers describe. Its parts refer to each other by their positions in its lists.
import ./frame { Frame }
import ./routing { Pin, Terminal }
import ./wiring { Standards }

pub data Design {
  frame: Frame,
  point_names: List<Text>,
  standards: Standards,
  signals: List<Signal>,
  connectors: List<Connector>,
  models: List<Model>,
}

pub data Signal { name: Text, color: Text }
pub data Connector { name: Text, point: Size, housing: Text, cavities: List<Cavity> = [] }

// A cavity with no signal is a spare.
pub data Cavity { name: Text, signal: Size? }

// `terminals` has each pin of `connectors` that has a signal. Both are in the design's order, so
// the order in which a model lists its equipment makes no difference to its harness.
pub data Model { name: Text, connectors: List<Size>, terminals: List<Terminal> }

pub fn Design.pin_name(self, pin: Pin) -> Text {
  connector = @connectors[pin.connector]
  "{connector.name}.{connector.cavities[pin.cavity].name}"
}
