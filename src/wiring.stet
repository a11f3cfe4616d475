// Reads the wiring file, and checks that it describes a layered network.
//
//     level 0 a b             the switches of a level, where 0 has the rack switches
//     cable a s1 s2           a cable from the first switch to each of the others
//     cable b s1 delay=5ms    a cable on which news takes this long
import bitset { BitSet }
import ./lines { Delay, Line, Mistake }
import ./rack_sets { add_to_each }

// A switch's number. Switches are numbered from the lowest level up, so the racks come first, and a
// rack has the same number as its switch.
pub type Id = Size

pub data Node { name: Text, level: Int }
pub data Cable { lower: Id, upper: Id, delay: Delay? }

// Something that can fail or be drained. A cable is named by the switches at its ends.
pub type Part = switch(Id) | cable(lower: Id, upper: Id)

// Returns true if a packet that goes from one switch to the next crosses the part. No packet starts
// at a drained switch, since a rack switch can't be drained.
pub fn Part.is_crossed(self, from: Id, to: Id) -> Bool {
  match self {
    :switch(id) => to == id
    :cable(lower, upper) => (from == lower and to == upper) or (from == upper and to == lower)
  }
}

// Each cable's position in the wiring's list, by its lower and upper ends.
pub type CableNumbers = Map<(Id, Id), Size>

pub type Wiring {
  pub readonly nodes: List<Node>,
  pub readonly cables: List<Cable>,
  pub readonly rack_count: Size,
  pub readonly top_level: Int,
  pub readonly cable_numbers: Frozen<CableNumbers>,
  ids: Map<Text, Id>,
}
  claim 0 < @rack_count < @nodes.size and @top_level > 0
  claim every id, node in @nodes {
    (id < @rack_count) == (node.level == 0) and node.level <= @top_level
  }
  claim is_layered(@nodes, @cables)
  claim lists_cables(@cable_numbers, @cables)
  claim is_complete(@nodes, @cables, @rack_count, @top_level)

pub spec fn is_layered(nodes: [Node], cables: [Cable]) -> Bool {
  every cable in cables {
    cable.lower < cable.upper < nodes.size
      and nodes[cable.upper].level == nodes[cable.lower].level + 1
  }
}

pub spec fn lists_cables(numbers: CableNumbers, cables: [Cable]) -> Bool {
  (every number, cable in cables { numbers.get((cable.lower, cable.upper)) == number })
    and every ends, number in numbers {
      number < cables.size and ends == (cables[number].lower, cables[number].upper)
    }
}

// What the default route takes on trust: while nothing is broken, every way up leads to the top
// level, and every top switch reaches every rack.
pub spec fn is_complete(nodes: [Node], cables: [Cable], rack_count: Int, top_level: Int) -> Bool {
  every id, node in nodes {
    if node.level == top_level {
      every rack in 0..rack_count { is_wired_down(cables, id, rack) }
    } else {
      any cable in cables { cable.lower == id }
    }
  }
}

// Some cables lead down from the switch to the rack's switch.
pub spec fn is_wired_down(cables: [Cable], id: Int, rack: Int) -> Bool {
  decreases id

  id == rack or any cable in cables {
    cable.upper == id and cable.lower < id and is_wired_down(cables, cable.lower, rack)
  }
}

pub fn Wiring.name(self, id: Id) -> Str { @nodes[id].name }
pub fn Wiring.is_top(self, id: Id) -> Bool { @nodes[id].level == @top_level }
pub fn Wiring.tops(self) -> List<Id> { @at_level(@top_level) }

pub fn Wiring.at_level(self, level: Int) -> List<Id> {
  var ids = List<Id>()
  for id, node in @nodes {
    if node.level == level { ids.push(id) }
  }

  ids
}

// Looks up a name that a line mentions.
pub fn Wiring.id(self, name: Str, line: Line) -> Id { look_up(@ids, name, line) }

fn look_up(ids: Map<Text, Id>, name: Str, line: Line) -> Id {
  ids.get(name) else fail line.mistake("there's no switch named {name}")
}

// Returns the cable between two switches, given in either order.
pub fn Wiring.cable_between(self, a: Id, b: Id) -> Part? {
  lower = min(a, b)
  upper = max(a, b)
  if @cable_numbers.has((lower, upper)) { :cable(lower, upper) } else { none }
}

pub fn parse(text: Str) -> Wiring {
  all_lines = lines.split(text)
  if all_lines.first_where(line => line.words[0] is not "level" | "cable") is some(line) {
    fail line.mistake("expected level or cable, but found {line.words[0]}")
  }

  nodes = parse_nodes(all_lines.filter(line => line.words[0] == "level"))
  rack_count = nodes.partition_point(node => node.level == 0)
  if rack_count == 0 or rack_count == nodes.size {
    fail Mistake { line: none, message: "the network needs racks at level 0, and a level above" }
  }

  var ids = Map<Text, Id>()
  for id, node in nodes { ids[node.name] = id }
  var cabling = Cabling {}
  for line in all_lines {
    if line.words[0] == "cable" { cabling.add(line, nodes, ids) }
  }

  top_level = nodes[nodes.size - 1].level
  check_complete(nodes, cabling.cables, rack_count, top_level)
  Wiring {
    nodes,
    cables: cabling.cables,
    rack_count,
    top_level,
    ids,
    cable_numbers: Frozen.of(cabling.numbers),
  }
}

const name_chars = ascii_set_where(c => c.is_letter() or c.is_digit() or "-_./:".has(c))

// Returns the switches from the lowest level up.
fn parse_nodes(level_lines: [Line]) -> List<Node> {
  claim if succeeds {
    every i, node in result {
      every j in 0..=i { 0 <= result[j].level <= node.level }
    }
  }

  var nodes = List<Node>(), names = Set<Text>()
  for line in level_lines {
    [_, digits, _, ..] = line.words else fail line.mistake("expected: level NUMBER SWITCH...")
    level = digits.parse_digits(10) else fail line.mistake("{digits} isn't a level, such as 0")
    for name in line.words[2..] {
      if not name.bytes.all(c => name_chars.has(c)) {
        fail line.mistake("{name} isn't a name, which has only letters, digits and - _ . / :")
      }

      if not names.add(name) { fail line.mistake("there's already a switch named {name}") }
      nodes.push(Node { name, level })
    }
  }

  nodes.sorted_by(node => node.level)
}

// The cables that have been read so far.
type Cabling { cables: List<Cable> = [], numbers: CableNumbers = Map() }
  claim lists_cables(@numbers, @cables)

fn Cabling.add(edit self, line: Line, nodes: [Node], ids: Map<Text, Id>) {
  claim if is_layered(nodes, old @cables) { is_layered(nodes, @cables) }

  var names = line.words[1..], delay: Delay? = none
  if names.last()?.strip_prefix("delay=") is some(word) {
    delay = line.delay(word)
    names = names[..names.size - 1]
  }

  if names.size < 2 {
    fail line.mistake("expected: cable SWITCH SWITCH... [delay=TIME]")
  }

  first = look_up(ids, names[0], line)
  for name in names[1..] {
    other = look_up(ids, name, line)
    lower = min(first, other)
    upper = max(first, other)
    if nodes[upper].level - nodes[lower].level != 1 {
      fail line.mistake("{names[0]} and {name} aren't one level apart")
    }

    if @numbers.has((lower, upper)) {
      fail line.mistake("there's already a cable between {names[0]} and {name}")
    }

    @numbers[(lower, upper)] = @cables.size
    @cables.push(Cable { lower, upper, delay })
  }
}

fn check_complete(nodes: [Node], cables: [Cable], rack_count: Size, top_level: Int) {
  proved require is_layered(nodes, cables) and rack_count <= nodes.size
  claim succeeds == is_complete(nodes, cables, rack_count, top_level)

  parents = parents_along(cables, nodes.size)
  for id, node in nodes {
    if node.level != top_level and parents[id].is_empty() {
      fail Mistake { line: none, message: "{node.name} has no cable to the level above" }
    }
  }

  var reach = List.filled(nodes.size, BitSet.new())
  for id, node in nodes {
    invariant every upper in id..nodes.size {
      every rack in 0..rack_count {
        reach[upper].has(rack) == any lower in 0..id {
          parents[lower].has(upper) and is_wired_down(cables, lower, rack)
        }
      }
    }

    if id < rack_count { reach[id].add(id) }
    racks = copy reach[id]
    prove every rack in 0..rack_count { racks.has(rack) == is_wired_down(cables, id, rack) }
    add_to_each(edit reach, parents[id], racks)
    if node.level == top_level and racks.complement(rack_count).first_from(0) is some(rack) {
      fail Mistake {
        line: none,
        message: "{node.name} has no path down to rack {nodes[rack].name}",
      }
    }
  }
}

fn parents_along(cables: [Cable], switch_count: Size) -> List<List<Id>> {
  claim result.size == switch_count
  claim every id, above in result {
    every parent: Id {
      above.has(parent) == any cable in cables { cable.lower == id and cable.upper == parent }
    }
  }

  var parents = List.filled(switch_count, List<Id>())
  for cable in cables { parents[cable.lower].push(cable.upper) }
  parents
}
