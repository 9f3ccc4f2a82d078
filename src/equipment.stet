// Lights, displays, batteries and the like, and the pins that a model gets from them.
import ./design { Connector, Model }
import ./routing { End, Pin, Terminal }
import ./statements { Statement }
import ./units { Milliamps }

// An item plugs into each connector that it names a pin of.
pub data Equipment {
  name: Text,
  declared: Statement,
  draws: Map<Pin, Milliamps> = Map(),
  supplies: Set<Pin> = Set(),
}

fn Equipment.plugs(self) -> List<Size> {
  Set.of((@draws.keys() + @supplies.keys()).map(pin => pin.connector)).keys()
}

// A forgotten current would make a wire too thin, so each pin with a signal has to be mentioned.
fn Equipment.terminals_in(self, position: Size, connector: Connector) -> List<Terminal> {
  var terminals = List<Terminal>()
  for index, cavity in connector.cavities {
    signal = cavity.signal else continue
    pin = Pin { connector: position, cavity: index }
    is_supply = @supplies.has(pin)
    if not is_supply and not @draws.has(pin) {
      fail @declared.mistake(
        "{@name} neither draws nor supplies on {connector.name}.{cavity.name}; if it takes no current there, say that it draws 0A"
      )
    }

    end = End { signal, point: connector.point, joint: :pin(pin) }
    terminals.push(Terminal { end, draws: @draws.get(pin) else 0, is_supply })
  }

  terminals
}

// Finds the mistakes in an item even if no model has it yet.
pub fn Equipment.check(self, connectors: [Connector]) {
  plugs = @plugs()
  if plugs.is_empty() {
    fail @declared.mistake("{@name} has no draws or supplies line")
  }

  for position in plugs { _ = @terminals_in(position, connectors[position]) }
}

// Returns the model that has the `fitted` items of the catalog.
pub fn fit(
  name: Str,
  fitted: [Size],
  catalog: [Equipment],
  connectors: [Connector],
  at: Statement,
) -> Model {
  if fitted.is_empty() { fail at.mistake("{name} has no equipment") }

  var users = Map<Size, Size>()
  for item in fitted {
    for position in catalog[item].plugs() {
      if users.get(position) is some(other) {
        if other == item { fail at.mistake("{name} has {catalog[item].name} twice") }

        fail at.mistake(
          "{name} has both {catalog[other].name} and {catalog[item].name} on connector {connectors[position].name}"
        )
      }

      users[position] = item
    }
  }

  used = users.keys().sorted()
  var terminals = List<Terminal>()
  for position in used {
    terminals.append(catalog[users[position]].terminals_in(position, connectors[position]))
  }

  Model { name, connectors: used, terminals }
}
