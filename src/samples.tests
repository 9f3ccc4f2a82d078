// A small frame and its pins, and other helpers for the tests of several modules.
import ./design { Design }
import ./frame { CablePath, Frame }
import ./reader { Reader }
import ./routing { End, Pin, Route, Terminal }
import ./units { FuseRating, Milliamps }

//   4 --4000-- 0 --100-- 1 --20-- 2
//                        |
//                        +---3--- 3     This path has 50 mm of slack.
pub fn sample_frame() -> Frame {
  var frame = Frame.new()
  frame.add_path(0, CablePath { length: 100 })
  frame.add_path(1, CablePath { length: 20 })
  frame.add_path(1, CablePath { length: 3, slack: 50 })
  frame.add_path(0, CablePath { length: 4000 })
  frame
}

// The only pin of a connector, on signal 0.
pub fn pin_at(
  point: Size,
  connector: Size,
  draws: Milliamps = 0,
  is_supply: Bool = false,
) -> Terminal {
  Terminal {
    end: End { signal: 0, point, joint: :pin(Pin { connector, cavity: 0 }) },
    draws,
    is_supply,
  }
}

// A pin that supplies signal 0 through its own fuse.
pub fn fused_at(
  point: Size,
  connector: Size,
  rating: FuseRating,
  draws: Milliamps = 0,
) -> Terminal {
  Terminal { ..pin_at(point, connector, draws, is_supply: true), own_fuse: rating }
}

// An in-line fuse on signal 0.
pub fn fuse_at(point: Size, toward: Size) -> End { End { signal: 0, point, joint: :fuse(toward) } }

// Routes a signal that has a pin at each of these points of the sample frame.
pub fn route_through(points: [Size]) -> Route {
  pins = List.filled_by(points.size, at => pin_at(points[at], at))
  routing.route(sample_frame(), 0, pins)
}

fn label(end: End) -> Text {
  match end.joint {
    :pin(_) => "pin{end.point}"
    :splice => "splice{end.point}"
    :fuse(toward) => "{end.point}>{toward}"
  }
}

// Lists the route's wires by their ends, as in "pin4-4>0 4>0-splice1".
pub fn wires_of(route: Route) -> Text {
  labels = route.terminals.map(terminal => label(terminal.end))
  wires = List.filled_by(labels.size, link => "{labels[route.tree.parents[link]]}-{labels[link]}")
  wires[1..].join(" ")
}

// Reads a whole design from one file, which is called a.
pub fn design_of(contents: [u8]) -> Design {
  var reader = Reader.new()
  reader.add_file("a", contents)
  reader.finish()
}
