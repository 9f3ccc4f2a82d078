// What the engineers describe. Its parts refer to each other by their positions in its lists.
import ./frame { Frame }
import ./routing { End, Pin, Terminal }
import ./splitting
import ./statements { Source }
import ./wiring { Standards }

pub data Design {
  frame: Frame,
  point_names: List<Text>,
  standards: Standards,
  signals: List<Signal>,
  connectors: List<Connector>,
  models: List<Model>,
  inline_fuses: List<End> = [],
  has_fuses: Bool = false,  // It states one of either kind, even if no model has it.
}

pub data Signal { name: Text, color: Text }

pub data Connector {
  name: Text,
  point: Size,
  housing: Text,
  declared: Source,
  cavities: List<Cavity> = [],
}

// A cavity with no signal is a spare. An optional one may be left open if it has nothing to join.
pub data Cavity { name: Text, signal: Size?, is_optional: Bool = false }

// `terminals` has each pin of `connectors` that has a signal. Both are in the design's order, so
// the order in which a model lists its equipment makes no difference to its harness.
pub data Model { name: Text, connectors: List<Size>, terminals: List<Terminal> }

// The signal that the design gives to a pin, or none for a spare or a pin that it doesn't have.
pub spec fn signal_of(pin: Pin, connectors: [Connector]) -> Size? {
  connector = try connectors.get(pin.connector)
  (try connector.cavities.get(pin.cavity)).signal
}

// The end is a pin of one of the `used` connectors, on its own signal and at its connector's point.
pub spec fn is_pin_of(end: End, used: [Size], connectors: [Connector]) -> Bool {
  end.joint is :pin(pin)
    and used.has(pin.connector)
    and signal_of(pin, connectors) == end.signal
    and end.point == connectors[pin.connector].point
}

pub spec fn is_optional(end: End, connectors: [Connector]) -> Bool {
  end.joint is :pin(pin)
    and connectors.get(pin.connector) is some(connector)
    and connector.cavities.get(pin.cavity) is some(cavity)
    and cavity.is_optional
}

pub spec fn comes_before(a: End, b: End) -> Bool {
  a.joint is :pin(first)
    and b.joint is :pin(second)
    and (first.connector, first.cavity) < (second.connector, second.cavity)
}

// The terminals are just the pins of the `used` connectors that have a signal. Both lists are in
// the design's order and have no repeats, or one harness could be listed twice, in two orders.
pub spec fn lists_pins(terminals: [Terminal], used: [Size], connectors: [Connector]) -> Bool {
  (every later in 0..used.size {
    every earlier in 0..later { used[earlier] < used[later] }
  })
    and terminals.all(terminal => is_pin_of(terminal.end, used, connectors))
    and terminals.all(terminal => terminal.is_optional == is_optional(terminal.end, connectors))
    and (every pin: Pin {
      if used.has(pin.connector) and signal_of(pin, connectors) is not none {
        terminals.any(terminal => terminal.end.joint == :pin(pin))
      }
    })
    and every later in 0..terminals.size {
      every earlier in 0..later { comes_before(terminals[earlier].end, terminals[later].end) }
    }
}

// Each connector is on the frame, and each of its pins is on one of the design's signals.
pub spec fn are_placed(connectors: [Connector], point_count: Int, signal_count: Int) -> Bool {
  every connector in connectors {
    connector.point < point_count and every cavity in connector.cavities {
      if cavity.signal is some(signal) { signal < signal_count }
    }
  }
}

// The in-line fuse is on the way between two pins of its signal, whichever models have them.
pub spec fn lies_between_pins(fuse: End, frame: Frame, connectors: [Connector]) -> Bool {
  any a in connectors {
    any b in connectors {
      a.cavities.any(cavity => cavity.signal == fuse.signal)
        and b.cavities.any(cavity => cavity.signal == fuse.signal)
        and splitting.is_between(fuse, fuse.signal, a.point, b.point, frame)
    }
  }
}

// The models' terminals agree with the connectors, the frame and the signals.
pub spec fn Design.is_consistent(self) -> Bool {
  are_placed(@connectors, @frame.size(), @signals.size)
    and @models.all(model => lists_pins(model.terminals, model.connectors, @connectors))
}

pub spec fn Design.inline_fuses_on(self, signal: Size) -> [End] {
  @inline_fuses.filter(fuse => fuse.signal == signal)
}

pub fn Design.pin_name(self, pin: Pin) -> Text {
  connector = @connectors[pin.connector]
  "{connector.name}.{connector.cavities[pin.cavity].name}"
}
