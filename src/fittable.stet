// Finds the in-line fuses that could be fitted, counting every connector in the design.
import ./design { Connector, lies_between_pins }
import ./frame { Frame }
import ./routing { End }

// Returns the points where each signal has a pin.
fn pin_points(connectors: [Connector], signal_count: Size) -> List<List<Size>> {
  claim result.size == signal_count
  claim every signal, points in result { are_points_of(points, signal, connectors) }

  var points = List.filled(signal_count, List<Size>())
  for connector in connectors {
    spec before = points
    for done, cavity in connector.cavities {
      invariant every signal in 0..signal_count {
        every point: Size {
          points[signal].has(point)
            == (before[signal].has(point)
              or (point == connector.point
                and connector.cavities[..done].any(each => each.signal == signal)))
        }
      }

      if cavity.signal is some(signal) { points[signal].push(connector.point) }
    }
  }

  points
}

spec fn are_points_of(points: [Size], signal: Int, connectors: [Connector]) -> Bool {
  every point: Size {
    points.has(point) == connectors.any(
      each => each.point == point and each.cavities.any(cavity => cavity.signal == signal)
    )
  }
}

// Returns those of `inline_fuses` that have a pin of their signal on each side.
pub fn between_pins(
  inline_fuses: [End],
  frame: Frame,
  connectors: [Connector],
  signal_count: Size,
) -> Set<End> {
  claim every fuse in inline_fuses {
    result.has(fuse) == lies_between_pins(fuse, frame, connectors)
  }

  points = pin_points(connectors, signal_count)
  by_signal = inline_fuses.group_by(fuse => fuse.signal)
  var found = Set<End>()
  for signal, on_signal in by_signal {
    invariant every fuse in inline_fuses {
      found.has(fuse) == (not _rest.has(fuse.signal) and lies_between_pins(fuse, frame, connectors))
    }

    taken = frame.paths_taken(points[signal])
    prove every fuse in on_signal {
      is_on_one_of(taken, fuse, frame) == lies_between_pins(fuse, frame, connectors)
    }

    found.extend(on_signal.filter(fuse => is_on_one_of(taken, fuse, frame)))
  }

  found
}

fn is_on_one_of(paths: [Bool], fuse: End, frame: Frame) -> Bool {
  fuse.joint is :fuse(toward)
    and frame.path_joining(fuse.point, toward) is some(path)
    and paths[path]
}
