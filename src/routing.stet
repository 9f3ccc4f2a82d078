// Decides where one signal's splices go, and what each of its wires runs between.
import ./frame { Frame }
import ./tree { Tree }
import ./units { FuseRating, Milliamps }

// One cavity of one connector, by their positions in the design.
pub data Pin { connector: Size, cavity: Size }

// An in-line fuse is on the path from its own point to the point `toward`.
pub type Joint = pin(Pin) | splice | fuse(toward: Size)

// A place where a wire can end. A signal has at most one splice at a point.
pub data End { signal: Size, point: Size, joint: Joint }

// An End, with what the equipment there does to the signal. A battery can both draw and supply.
pub data Terminal {
  end: End,
  draws: Milliamps = 0,
  is_supply: Bool = false,
  is_optional: Bool = false,
  own_fuse: FuseRating? = none,  // The rating of the equipment's own fuse behind the pin.
}

// Each link of `tree` is a wire between two of the terminals.
pub data Route { terminals: List<Terminal>, tree: Tree }

pub fn Route.has_fuse(self) -> Bool {
  @terminals.any(each => each.own_fuse is not none or each.end.joint is :fuse(_))
}

pub spec fn are_distinct(terminals: [Terminal]) -> Bool {
  every later in 0..terminals.size {
    every earlier in 0..later { terminals[earlier].end != terminals[later].end }
  }
}

// A link starts at a splice, or carries on from the in-line fuse before it. Only the first may
// start at a pin.
pub spec fn Route.forks_only_at_splices(self) -> Bool {
  @terminals.size == @tree.size() and every link in 1..@tree.size() {
    parent = @tree.parents[link]
    match @terminals[parent].end.joint {
      :pin(_) => link == 1
      :splice => true
      :fuse(_) => link == parent + 1
    }
  }
}

// There's one splice at each point where the pins' signal branches, in order, and no other.
pub spec fn are_at_branches(splices: [Terminal], frame: Frame, pins: [Terminal]) -> Bool {
  (every point in 0..frame.size() {
    splices.any(splice => splice.end.point == point) == frame.is_branch(point, points_of(pins))
  })
    and every later in 0..splices.size {
      every earlier in 0..later { splices[earlier].end.point < splices[later].end.point }
    }
}

pub spec fn points_of(pins: [Terminal]) -> [Size] { pins.map(pin => pin.end.point) }

// Joins the pins with a splice wherever the signal branches. The result's terminals are the splices
// and then the pins.
pub fn route(frame: Frame, signal: Size, pins: [Terminal]) -> Route {
  require not pins.is_empty()
  require every pin in pins { pin.end.signal == signal and pin.end.point < frame.size() }
  claim result.terminals.size == result.tree.size() >= pins.size
  claim result.terminals[result.terminals.size - pins.size..] == pins
  claim every splice in result.terminals[..result.terminals.size - pins.size] {
    splice.end.joint is :splice and splice == Terminal { end: splice.end }
  }

  claim every terminal in result.terminals {
    terminal.end.signal == signal and terminal.end.point < frame.size()
  }

  claim are_at_branches(result.terminals[..result.terminals.size - pins.size], frame, pins)

  // A lone pin gets no wire.
  claim if pins.size == 1 { result.tree.size() == 1 }

  // Every wire starts at a splice, unless there's none and it's the only wire.
  claim result.terminals.size == pins.size <= 2 or every link in 1..result.tree.size() {
    result.tree.parents[link] < result.terminals.size - pins.size
  }

  // Each terminal is wired to the nearest splice on its way to the frame's root. At most two have
  // none, and are at the two ends of the wire that comes closest to the root. One of those is the
  // first terminal, so the other is wired to that.
  var terminals = List<Terminal>(), tree = Tree.new()
  var wired_to = List<Size>.filled(frame.size(), 0)
  branches = frame.branches(pins.map(pin => pin.end.point))
  for point, is_branch in branches {
    invariant wired_to.all(splice => splice < max(terminals.size, 1))
    invariant terminals.all(splice => splice.end.point < point and branches[splice.end.point])
    invariant every done in 0..point {
      if branches[done] { terminals.any(splice => splice.end.point == done) }
    }

    invariant every later in 0..terminals.size {
      every earlier in 0..later { terminals[earlier].end.point < terminals[later].end.point }
    }

    invariant every splice in terminals {
      splice.end.joint is :splice
        and splice == Terminal { end: splice.end }
        and splice.end.signal == signal
        and splice.end.point < frame.size()
    }

    if point > 0 { wired_to[point] = wired_to[frame.tree.parents[point]] }
    if is_branch {
      if not terminals.is_empty() { tree.add(wired_to[point]) }
      wired_to[point] = terminals.size
      terminals.push(Terminal { end: End { signal, point, joint: :splice } })
    }
  }

  for at, pin in pins {
    invariant tree.size() == max(terminals.size + at, 1)

    if at > 0 or not terminals.is_empty() { tree.add(wired_to[pin.end.point]) }
  }

  Route { terminals: terminals + pins, tree }
}
