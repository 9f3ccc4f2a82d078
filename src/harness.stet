// Builds each model's harness, and groups the models that can share one.
import ./design { Design, Model, is_optional, is_pin_of, lists_pins }
import ./routing { End }
import ./wiring { Currents, Fault, Wire }

// The finished bundle. `nets` has the wires for each of the design's signals. Models share a
// Harness if theirs are equal, so it holds nothing that the factory couldn't see in the bundle.
pub data Harness { connectors: List<Size>, nets: List<List<Wire>> }

// A harness and the models that use it. For each wire in the harness's `nets`, `currents` has the
// highest load and fuse current among those models.
pub data Group { harness: Harness, models: List<Size>, currents: List<List<Currents>> }

pub data Unbuildable { model: Size, fault: Fault }

data Build { harness: Harness, currents: List<List<Currents>> }

// The harness has just the model's connectors, and keeps every rule for each of the signals.
pub spec fn suits(harness: Harness, design: Design, model: Model) -> Bool {
  opaque
  harness.connectors == model.connectors
    and harness.nets.size == design.signals.size
    and every signal, wires in harness.nets { suits_signal(wires, design, model, signal) }
}

spec fn suits_signal(wires: [Wire], design: Design, model: Model, signal: Size) -> Bool {
  pins = model.terminals.filter(terminal => terminal.end.signal == signal)
  wiring.is_sound(wires, pins, design.inline_fuses_on(signal), design.frame, design.standards)
    and wiring.stays_on_signal(wires, signal, pins)
    and if pins is [only] { only.is_optional }
}

// Any two cavities that the design puts on one signal are joined by that signal's wires.
spec fn joins_each_signal(harness: Harness, design: Design) -> Bool {
  opaque
  every a: End {
    every b: End {
      if is_pin_of(a, harness.connectors, design.connectors)
          and is_pin_of(b, harness.connectors, design.connectors)
          and a.signal == b.signal {
        harness.nets.get(a.signal) is some(wires) and every part: List<End> {
          if part.has(a) and not part.has(b) { wires.any(wire => wire.leaves(part)) }
        }
      }
    }
  }
}

// A signal's wires touch only its own splices and fuses, and cavities that the design puts on it.
spec fn keeps_signals_apart(harness: Harness, design: Design) -> Bool {
  opaque
  every signal, wires in harness.nets {
    every wire in wires {
      every end in [wire.from, wire.to] {
        end.signal == signal
          and (end.joint is :splice | :fuse(_)
            or is_pin_of(end, harness.connectors, design.connectors))
      }
    }
  }
}

// Each cavity that has a signal has a wire, unless it's optional and no other is on that signal.
spec fn wires_each_pin(harness: Harness, design: Design) -> Bool {
  opaque
  every end: End {
    if is_pin_of(end, harness.connectors, design.connectors) {
      has_wire(end, harness) or may_be_open(end, harness, design)
    }
  }
}

spec fn has_wire(end: End, harness: Harness) -> Bool {
  harness.nets.get(end.signal) is some(wires) and wires.any(wire => wire.ends_at(end))
}

spec fn may_be_open(end: End, harness: Harness, design: Design) -> Bool {
  is_optional(end, design.connectors) and every other: End {
    if is_pin_of(other, harness.connectors, design.connectors) and other.signal == end.signal {
      other == end
    }
  }
}

// One of the model's signals really has this fault.
spec fn has_fault(design: Design, model: Model, fault: Fault) -> Bool {
  opaque
  any signal in 0..design.signals.size { signal_has_fault(design, model, signal, fault) }
}

spec fn signal_has_fault(design: Design, model: Model, signal: Size, fault: Fault) -> Bool {
  opaque
  pins = model.terminals.filter(terminal => terminal.end.signal == signal)
  fault.is_real(pins, design.inline_fuses_on(signal), design.frame, design.standards)
}

fn build(design: Design, model: Model) -> Build {
  proved require lists_pins(model.terminals, model.connectors, design.connectors)
  claim if succeeds { suits(result.harness, design, model) }
  claim if fails Fault(fault) { has_fault(design, model, fault) }

  var nets = List<List<Wire>>(), currents = List<List<Currents>>()
  var unwired: End? = none
  for signal in 0..design.signals.size {
    pins = model.terminals.filter(terminal => terminal.end.signal == signal)
    inline_fuses = design.inline_fuses.filter(fuse => fuse.signal == signal)
    prove every fault: Fault {
      if fault.is_real(pins, inline_fuses, design.frame, design.standards) {
        has_fault(design, model, fault)
      }
    } by {
      prove signal_has_fault(design, model, signal, fault)
    }

    net = wiring.wire_signal(design.frame, design.standards, signal, pins, inline_fuses)
    nets.push(net.wires)
    currents.push(net.currents)
    if unwired is none and pins is [only] and not only.is_optional { unwired = only.end }
  }

  // This comes last, since a missing supply leaves other pins alone too, and is the thing to mend.
  if unwired is some(end) { fail Fault.alone(end) }

  Build { harness: Harness { connectors: model.connectors, nets }, currents }
}

fn keep_higher(edit peak: Currents, currents: Currents) {
  peak.load = max(peak.load, currents.load)
  if currents.fuse_current is some(current) {
    peak.fuse_current = max(peak.fuse_current else current, current)
  }
}

// Adds a model whose own harness is the same as the group's.
fn Group.add_model(edit self, model: Size, currents: [List<Currents>]) {
  @models.push(model)
  for signal, net in currents {
    for at, each in net { keep_higher(edit @currents[signal][at], each) }
  }
}

// Returns the distinct harnesses, in the order of the first model that needs each.
pub fn plan(design: Design) -> List<Group> {
  proved require design.is_consistent()

  // A design is refused only for a fault that the named model really has.
  claim if fails Unbuildable { model, fault } {
    model < design.models.size and has_fault(design, design.models[model], fault)
  }

  // Every model gets a harness, and it's right for that model even if it was built for another.
  claim if succeeds {
    every model in 0..design.models.size { result.any(group => group.models.has(model)) }
  }

  claim if succeeds { result.all(group => serves(group, design)) }

  // These go by the connectors themselves, and don't trust a model's list of terminals.
  claim if succeeds {
    every group in result {
      joins_each_signal(group.harness, design) and keeps_signals_apart(group.harness, design)
    }
  }

  claim if succeeds { result.all(group => wires_each_pin(group.harness, design)) }

  // The factory is never asked for the same harness twice.
  claim if succeeds {
    every later in 0..result.size {
      every earlier in 0..later { result[earlier].harness != result[later].harness }
    }
  }

  var groups = List<Group>(), positions = Map<Harness, Size>()
  for at, model in design.models {
    // Each model so far has a group, and `positions` finds each group by its harness.
    invariant every done in 0..at { groups.any(group => group.models.has(done)) }
    invariant every position, group in groups { positions.get(group.harness) == position }
    invariant every harness, position in positions {
      position < groups.size and groups[position].harness == harness
    }

    built = build(design, model) catch fault { fail Unbuildable { model: at, fault } }
    if positions.get(built.harness) is some(position) {
      groups[position].add_model(at, built.currents)
    } else {
      positions[built.harness] = groups.size
      groups.push(Group { harness: built.harness, models: [at], currents: built.currents })
    }
  }

  prove every group in groups {
    joins_each_signal(group.harness, design) and keeps_signals_apart(group.harness, design)
  } by {
    follows_connectors(group.harness, design, design.models[group.models[0]])
  }

  prove every group in groups { wires_each_pin(group.harness, design) } by {
    leaves_no_pin_out(group.harness, design, design.models[group.models[0]])
  }

  groups
}

// The group's harness is the very one that each of its models would get by itself.
spec fn serves(group: Group, design: Design) -> Bool {
  not group.models.is_empty() and every model in group.models {
    model < design.models.size
      and suits(group.harness, design, design.models[model])
      and build(design, design.models[model]) returns built
      and built.harness == group.harness
  }
}

proof fn follows_connectors(harness: Harness, design: Design, model: Model) {
  require design.is_consistent() and design.models.has(model) and suits(harness, design, model)
  claim joins_each_signal(harness, design)
  claim keeps_signals_apart(harness, design)

  prove every end: End {
    if is_pin_of(end, harness.connectors, design.connectors) {
      end.signal < harness.nets.size
        and model.terminals
          .filter(terminal => terminal.end.signal == end.signal)
          .any(pin => pin.end == end)
    }
  }
}

proof fn leaves_no_pin_out(harness: Harness, design: Design, model: Model) {
  require design.is_consistent() and design.models.has(model) and suits(harness, design, model)
  claim wires_each_pin(harness, design)

  prove every end: End {
    if is_pin_of(end, harness.connectors, design.connectors) {
      has_wire(end, harness) or may_be_open(end, harness, design)
    }
  } by {
    pin_is_wired(end, harness, design, model)
  }
}

proof fn pin_is_wired(end: End, harness: Harness, design: Design, model: Model) {
  require design.is_consistent() and design.models.has(model) and suits(harness, design, model)
  require is_pin_of(end, harness.connectors, design.connectors)
  claim has_wire(end, harness) or may_be_open(end, harness, design)

  pins = model.terminals.filter(terminal => terminal.end.signal == end.signal)
  prove every other: End {
    if is_pin_of(other, harness.connectors, design.connectors) and other.signal == end.signal {
      pins.any(pin => pin.end == other)
    }
  }

  prove end.signal < harness.nets.size and pins.any(pin => pin.end == end)
  prove routing.are_distinct(pins)
  if pins.size > 1 {
    // Another pin is on the signal, so some wire has to lead away from this one.
    part: List<End> = [end]
    prove not part.has(pins[0].end) or not part.has(pins[1].end)
    prove harness.nets[end.signal].any(wire => wire.leaves(part))
  }
}
