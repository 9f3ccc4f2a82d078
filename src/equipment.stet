// Lights, displays, batteries and the like, and the pins that a model gets from them.
import ./design { Connector, Model, Signal }
import ./routing { End, Pin, Terminal }
import ./statements { Source }
import ./units { FuseRating, Milliamps }

// An item plugs into each connector that it names a pin of.
pub data Equipment {
  name: Text,
  declared: Source,
  draws: Map<Pin, Milliamps> = Map(),
  supplies: Set<Pin> = Set(),
  own_fuses: Map<Pin, FuseRating> = Map(),
}

pub spec fn Equipment.names(self, pin: Pin) -> Bool { @draws.has(pin) or @supplies.has(pin) }

spec fn Equipment.plugs_into(self, connector: Int) -> Bool {
  any pin: Pin { @names(pin) and pin.connector == connector }
}

// The terminal has just the draw, the supply and the fuse that the item states for its pin.
spec fn Equipment.describes(self, terminal: Terminal) -> Bool {
  terminal.end.joint is :pin(pin)
    and @names(pin)
    and terminal.draws == (@draws.get(pin) else 0)
    and terminal.is_supply == @supplies.has(pin)
    and terminal.own_fuse == @own_fuses.get(pin)
}

// The item names each of the connector's pins that has a signal.
spec fn Equipment.covers(self, position: Int, connectors: [Connector]) -> Bool {
  every pin: Pin {
    if pin.connector == position and design.signal_of(pin, connectors) is not none { @names(pin) }
  }
}

fn Equipment.plugs(self) -> List<Size> {
  claim every connector: Size { result.has(connector) == @plugs_into(connector) }

  Set.of((@draws.keys() + @supplies.keys()).map(pin => pin.connector)).keys()
}

// A forgotten current would make a wire too thin, so each pin with a signal has to be mentioned.
fn Equipment.terminals_in(self, position: Size, connectors: [Connector]) -> List<Terminal> {
  claim succeeds == @covers(position, connectors)
  claim if succeeds { design.lists_pins(result, [position], connectors) }
  claim if succeeds { result.all(terminal => @describes(terminal)) }

  connector = connectors[position]
  var terminals = List<Terminal>()
  for index, cavity in connector.cavities {
    invariant every pin: Pin {
      if pin.connector == position
          and pin.cavity < index
          and design.signal_of(pin, connectors) is not none {
        terminals.any(terminal => terminal.end.joint == :pin(pin))
      }
    }

    signal = cavity.signal else continue
    pin = Pin { connector: position, cavity: index }
    is_supply = @supplies.has(pin)
    if not is_supply and not @draws.has(pin) {
      fail @declared.mistake(
        "{@name} neither draws nor supplies on {connector.name}.{cavity.name}; if it takes no current there, say that it draws 0A"
      )
    }

    end = End { signal, point: connector.point, joint: :pin(pin) }
    terminals.push(Terminal {
      end,
      draws: @draws.get(pin) else 0,
      is_supply,
      is_optional: cavity.is_optional,
      own_fuse: @own_fuses.get(pin),
    })
  }

  terminals
}

// The item leaves out no pin of the connectors that it plugs into.
pub spec fn Equipment.is_complete(self, connectors: [Connector]) -> Bool {
  every position: Size {
    if @plugs_into(position) { @covers(position, connectors) }
  }
}

pub spec fn Equipment.is_valid(self, connectors: [Connector]) -> Bool {
  (any pin: Pin { @names(pin) }) and @is_complete(connectors)
}

// Finds the mistakes in an item even if no model has it yet.
pub fn Equipment.check(self, connectors: [Connector]) {
  claim succeeds == @is_valid(connectors)

  plugs = @plugs()
  if plugs.is_empty() {
    fail @declared.mistake("{@name} has no draws or supplies line")
  }

  for position in plugs { _ = @terminals_in(position, connectors) }
}

pub spec fn is_used(connector: Int, catalog: [Equipment]) -> Bool {
  catalog.any(item => item.plugs_into(connector))
}

pub fn used_connectors(catalog: [Equipment]) -> Set<Size> {
  claim every connector: Size { result.has(connector) == is_used(connector, catalog) }

  var used = Set<Size>()
  for item in catalog { used.extend(item.plugs()) }
  used
}

// The model has just the connectors that its items plug into, and each of their pins is as the
// item on it says.
pub spec fn is_equipped_with(model: Model, items: [Size], catalog: [Equipment]) -> Bool {
  items.all(item => item < catalog.size)
    and (every connector: Size {
      model.connectors.has(connector) == items.any(item => catalog[item].plugs_into(connector))
    })
    and every item in items {
      every terminal in model.terminals {
        if terminal.end.joint is :pin(pin) and catalog[item].plugs_into(pin.connector) {
          catalog[item].describes(terminal)
        }
      }
    }
}

// Wherever the model's harness joins two items' supplies, each says what it may take.
pub spec fn joins_only_stated_supplies(model: Model, items: [Size], catalog: [Equipment]) -> Bool {
  opaque
  every a in model.terminals {
    every b in model.terminals {
      if a.is_supply and b.is_supply and a.end.signal == b.end.signal {
        a.end.joint is :pin(pin) and b.end.joint is :pin(other) and items.any(item => {
          item < catalog.size
            and catalog[item].supplies.has(pin)
            and (catalog[item].supplies.has(other) or catalog[item].draws.has(pin))
        })
      }
    }
  }
}

// Two of the items need the same connector, or one is listed twice.
spec fn has_clash(items: [Size], catalog: [Equipment]) -> Bool {
  any later in 0..items.size {
    any earlier in 0..later {
      any connector: Size {
        is_on(items[earlier], connector, catalog) and is_on(items[later], connector, catalog)
      }
    }
  }
}

spec fn is_on(item: Size, connector: Int, catalog: [Equipment]) -> Bool {
  item < catalog.size and catalog[item].plugs_into(connector)
}

// Returns the item that's on each of a model's connectors.
fn users_of(
  name: Str,
  items: [Size],
  catalog: [Equipment],
  connectors: [Connector],
  at: Source,
) -> Map<Size, Size> {
  require items.all(item => item < catalog.size)
  claim fails == has_clash(items, catalog)
  claim if succeeds {
    every connector, item in result { items.has(item) and is_on(item, connector, catalog) }
  }

  claim if succeeds {
    every item in items {
      every connector: Size {
        if is_on(item, connector, catalog) { result.get(connector) == item }
      }
    }
  }

  var users = Map<Size, Size>()
  for index, item in items {
    invariant every connector, user in users {
      (any done in 0..index { items[done] == user }) and is_on(user, connector, catalog)
    }

    invariant every done in 0..index {
      every connector: Size {
        if is_on(items[done], connector, catalog) { users.get(connector) == items[done] }
      }
    }

    invariant not has_clash(items[..index], catalog)

    plugs = catalog[item].plugs()
    for position in plugs {
      other = users.get(position) else continue
      if other == item { fail at.mistake("{name} has {catalog[item].name} twice") }

      fail at.mistake(
        "{name} has both {catalog[other].name} and {catalog[item].name} on connector {connectors[position].name}"
      )
    }

    spec before = users
    for done, position in plugs {
      invariant every connector: Size {
        users.get(connector)
          == if plugs[..done].has(connector) { item } else { before.get(connector) }
      }

      users[position] = item
    }
  }

  users
}

pub spec fn can_equip(items: [Size], catalog: [Equipment], connectors: [Connector]) -> Bool {
  not items.is_empty()
    and not has_clash(items, catalog)
    and items.all(item => item < catalog.size and catalog[item].is_complete(connectors))
}

// Returns the model that has these `items` of the catalog.
pub fn equip(
  name: Str,
  items: [Size],
  catalog: [Equipment],
  connectors: [Connector],
  at: Source,
) -> Model {
  claim succeeds == can_equip(items, catalog, connectors)
  claim if succeeds {
    result.name == name and is_equipped_with(result, items, catalog)
  }

  claim if succeeds {
    design.lists_pins(result.terminals, result.connectors, connectors)
  }

  if items.is_empty() { fail at.mistake("{name} has no equipment") }

  users = users_of(name, items, catalog, connectors, at)
  used = users.keys().sorted()
  prove every connector: Size { used.has(connector) == users.has(connector) }

  var terminals = List<Terminal>()
  for index, position in used {
    // The connectors that are done have all their pins, each as the item on it says.
    invariant design.lists_pins(terminals, used[..index], connectors)
    invariant every terminal in terminals {
      terminal.end.joint is :pin(pin)
        and users.get(pin.connector) is some(item)
        and catalog[item].describes(terminal)
    }

    more = catalog[users[position]].terminals_in(position, connectors)
    proof one_more_connector(terminals, more, used, index, connectors)
    terminals.append(more)
  }

  Model { name, connectors: used, terminals }
}

proof fn one_more_connector(
  terminals: [Terminal],
  more: [Terminal],
  used: [Size],
  index: Size,
  connectors: [Connector],
) {
  require index < used.size and every earlier in 0..index { used[earlier] < used[index] }
  require design.lists_pins(terminals, used[..index], connectors)
  require design.lists_pins(more, [used[index]], connectors)
  claim design.lists_pins(terminals + more, used[..index + 1], connectors)
}

data Supply { item: Size, pin: Pin, signal: Size }

spec fn Supply.is_among(
  self,
  items: [Size],
  catalog: [Equipment],
  connectors: [Connector],
) -> Bool {
  items.has(@item)
    and @item < catalog.size
    and catalog[@item].supplies.has(@pin)
    and design.signal_of(@pin, connectors) == @signal
}

fn supplies_of(items: [Size], catalog: [Equipment], connectors: [Connector]) -> List<Supply> {
  claim every supply: Supply {
    result.has(supply) == supply.is_among(items, catalog, connectors)
  }

  var supplies = List<Supply>()
  for item in items {
    for pin in catalog[item].supplies {
      signal = connectors[pin.connector].cavities[pin.cavity].signal
        else panic("equipment never names a spare")
      supplies.push(Supply { item, pin, signal })
    }
  }

  supplies
}

// More than one item supplies the signal.
spec fn is_shared(signal: Size, supplies: [Supply]) -> Bool {
  any a in supplies {
    any b in supplies {
      a.signal == signal and b.signal == signal and a.item != b.item
    }
  }
}

fn shared_signals(supplies: [Supply]) -> Set<Size> {
  claim every signal: Size { result.has(signal) == is_shared(signal, supplies) }

  var first_items = Map<Size, Size>(), shared = Set<Size>()
  for index, supply in supplies {
    invariant every signal, item in first_items {
      supplies.any(each => each.signal == signal and each.item == item)
    }

    invariant every done in supplies[..index] {
      shared.has(done.signal) or first_items.get(done.signal) == done.item
    }

    invariant every signal in shared { is_shared(signal, supplies) }

    if first_items.get_or_insert(supply.signal, supply.item) != supply.item {
      shared.add(supply.signal)
    }
  }

  shared
}

// Where two of the items supply one signal, each pin that supplies it has a `draws` line too.
pub spec fn states_shared_draws(
  items: [Size],
  catalog: [Equipment],
  connectors: [Connector],
) -> Bool {
  every a: Supply {
    every b: Supply {
      if a.is_among(items, catalog, connectors)
          and b.is_among(items, catalog, connectors)
          and a.signal == b.signal
          and a.item != b.item {
        catalog[a.item].draws.has(a.pin)
      }
    }
  }
}

// One supply may feed another, as a charger does a battery, so a missing draw can't be taken for
// 0A.
pub fn check_supplies(
  name: Str,
  items: [Size],
  catalog: [Equipment],
  connectors: [Connector],
  signals: [Signal],
  at: Source,
) {
  claim succeeds == states_shared_draws(items, catalog, connectors)

  supplies = supplies_of(items, catalog, connectors)
  shared = shared_signals(supplies)
  for supply in supplies {
    item = catalog[supply.item]
    if shared.has(supply.signal) and not item.draws.has(supply.pin) {
      connector = connectors[supply.pin.connector]
      fail at.mistake(
        "{name} has more than one item that supplies {signals[supply.signal].name}, "
          + "so {item.name} has to say what it draws on {connector.name}.{connector.cavities[supply.pin.cavity].name}; "
          + "if it takes no current from the others, say that it draws 0A"
      )
    }
  }
}

pub proof fn joined_supplies_are_stated(
  model: Model,
  items: [Size],
  catalog: [Equipment],
  connectors: [Connector],
) {
  require is_equipped_with(model, items, catalog)
    and states_shared_draws(items, catalog, connectors)
  require design.lists_pins(model.terminals, model.connectors, connectors)
  claim joins_only_stated_supplies(model, items, catalog)

  prove every terminal in model.terminals {
    if terminal.is_supply {
      terminal.end.joint is :pin(pin)
        and items.any(
          item => Supply { item, pin, signal: terminal.end.signal }.is_among(
            items, catalog, connectors,
          )
        )
    }
  }
}
