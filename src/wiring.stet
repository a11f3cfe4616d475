// Reads the wiring file, and checks that it describes a layered network.
//
//     level 0 a b             the switches of a level, where 0 has the rack switches
//     cable a s1 s2           a cable from the first switch to each of the others
//     cable b s1 delay=5ms    a cable on which news takes this long
import bitset { BitSet }
import ./lines { Delay, Line, Mistake }

// A switch's number. Switches are numbered from the lowest level up, so the racks come first, and a
// rack has the same number as its switch.
pub type Id = Size

pub data Node { name: Text, level: Int }
pub data Cable { lower: Id, upper: Id, delay: Delay? }

pub type Wiring {
  pub readonly nodes: List<Node>,
  pub readonly cables: List<Cable> = [],
  pub readonly rack_count: Size,
  pub readonly top_level: Int,
  ids: Map<Text, Id>,
  cable_numbers: Map<(Id, Id), Size> = Map(),
}

pub fn Wiring.name(self, id: Id) -> Str { @nodes[id].name }
pub fn Wiring.is_top(self, id: Id) -> Bool { @nodes[id].level == @top_level }
pub fn Wiring.tops(self) -> List<Id> { @at_level(@top_level) }

pub fn Wiring.at_level(self, level: Int) -> List<Id> {
  var ids = List<Id>()
  for id, node in @nodes {
    if node.level == level { ids.push(id) }
  }

  ids
}

// Looks up a name that a line mentions.
pub fn Wiring.id(self, name: Str, line: Line) -> Id {
  @ids.get(name) else fail line.mistake("there's no switch named {name}")
}

// Returns the position in `cables` of the cable between two switches, given in either order.
pub fn Wiring.cable_between(self, a: Id, b: Id) -> Size? {
  @cable_numbers.get((min(a, b), max(a, b)))
}

pub fn parse(text: Str) -> Wiring {
  all_lines = lines.split(text)
  if all_lines.first_where(line => line.words[0] is not "level" | "cable") is some(line) {
    fail line.mistake("expected level or cable, but found {line.words[0]}")
  }

  nodes = parse_nodes(all_lines.filter(line => line.words[0] == "level"))
  rack_count = nodes.count(node => node.level == 0)
  if rack_count == 0 or rack_count == nodes.size {
    fail Mistake { line: none, message: "the network needs racks at level 0, and a level above" }
  }

  var ids = Map<Text, Id>()
  for id, node in nodes { ids[node.name] = id }
  var wiring = Wiring { nodes, rack_count, top_level: nodes[nodes.size - 1].level, ids }
  for line in all_lines {
    if line.words[0] == "cable" { wiring.add_cables(line) }
  }

  wiring.check_complete()
  wiring
}

const name_chars = ascii_set_where(c => c.is_letter() or c.is_digit() or "-_./:".has(c))

// Returns the switches from the lowest level up.
fn parse_nodes(level_lines: [Line]) -> List<Node> {
  var nodes = List<Node>(), names = Set<Text>()
  for line in level_lines {
    [_, digits, _, ..] = line.words else fail line.mistake("expected: level NUMBER SWITCH...")
    level = digits.parse_digits(10) else fail line.mistake("{digits} isn't a level, such as 0")
    for name in line.words[2..] {
      if not name.bytes.all(c => name_chars.has(c)) {
        fail line.mistake("{name} isn't a name, which has only letters, digits and - _ . / :")
      }

      if not names.add(name) { fail line.mistake("there's already a switch named {name}") }
      nodes.push(Node { name, level })
    }
  }

  nodes.sorted_by(node => node.level)
}

fn Wiring.add_cables(edit self, line: Line) {
  var names = line.words[1..], delay: Delay? = none
  if names.last()?.strip_prefix("delay=") is some(word) {
    delay = line.delay(word)
    names = names[..names.size - 1]
  }

  if names.size < 2 {
    fail line.mistake("expected: cable SWITCH SWITCH... [delay=TIME]")
  }

  first = @id(names[0], line)
  for name in names[1..] {
    other = @id(name, line)
    lower = min(first, other)
    upper = max(first, other)
    if @nodes[upper].level - @nodes[lower].level != 1 {
      fail line.mistake("{names[0]} and {name} aren't one level apart")
    }

    if @cable_numbers.has((lower, upper)) {
      fail line.mistake("there's already a cable between {names[0]} and {name}")
    }

    @cable_numbers[(lower, upper)] = @cables.size
    @cables.push(Cable { lower, upper, delay })
  }
}

// Checks what the default route takes on trust: while nothing is broken, every way up leads to the
// top level, and every top switch reaches every rack.
fn Wiring.check_complete(self) {
  var parents = List.filled(@nodes.size, List<Id>())
  for cable in @cables { parents[cable.lower].push(cable.upper) }
  for id, node in @nodes {
    if not @is_top(id) and parents[id].is_empty() {
      fail Mistake { line: none, message: "{node.name} has no cable to the level above" }
    }
  }

  var reach = List.filled(@nodes.size, BitSet.new())
  for id, node in @nodes {
    if node.level == 0 { reach[id].add(id) }
    racks = copy reach[id]
    for parent in parents[id] { reach[parent].add_all(racks) }
    if @is_top(id) and racks.complement(@rack_count).first_from(0) is some(rack) {
      fail Mistake { line: none, message: "{node.name} has no path down to rack {@name(rack)}" }
    }
  }
}
