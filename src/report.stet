// Words what the simulation finds.
import bitset { BitSet }
import time
import unicode
import ./faults { Fault }
import ./flows { Fan, Flows, merge_sources, pair_count }
import ./forwarding
import ./network { Network }
import ./news { Offer }
import ./outages { Period }
import ./wiring { Id, Part, Wiring }

pub fn summary(wiring: Wiring) -> Text {
  racks = wiring.rack_count.with_noun("rack", "racks")
  switches = wiring.nodes.size.with_noun("switch", "switches")
  cables = wiring.cables.size.with_noun("cable", "cables")
  "{racks}, {switches} in {wiring.top_level + 1} levels, {cables}\n"
}

pub fn fault(fault: Fault, wiring: Wiring) -> Text {
  "{time.format_duration(fault.at)}: {faults.part_name(fault.part, wiring)} {fault.action.verb}\n"
}

pub fn settled(at: Duration, message_count: Int) -> Text {
  "{time.format_duration(at)}: settled, after {message_count.with_noun("message", "messages")}\n"
}

pub fn new_offer(id: Id, network: Network, wiring: Wiring) -> Text {
  offer = describe_offer(network.switches[id].offer, wiring)
  "{time.format_duration(network.now)}: {wiring.name(id)} advertises {offer}\n"
}

// Says what a drained part still carries.
pub fn drained(part: Part, carried: [Fan], wiring: Wiring) -> Text {
  name = faults.part_name(part, wiring)
  if carried.is_empty() { return "    {name}: idle\n" }
  groups = merge_sources(carried)
  heading = "    {name}: still carries {pair_count(groups).with_noun("pair", "pairs")}\n"
  heading + flow_lines(groups, "      ", wiring)
}

pub fn warning(stranded: [Id], wiring: Wiring) -> Text {
  racks = racks_in_brief(stranded, wiring)
  "    warning: without the idle parts, no path to the top from {racks}\n"
}

// Lists the exceptions in force, with one line for all the switches that advertise the same.
pub fn exceptions(network: Network, wiring: Wiring) -> Text {
  var advertisers = Map<Text, List<Id>>()
  for id in wiring.rack_count..network.switches.size {
    offer = network.switches[id].offer
    if network.is_running[id] and offer.is_exceptional() {
      advertisers.get_or_insert(describe_offer(offer, wiring), []).push(id)
    }
  }

  if advertisers.is_empty() { return "  exceptions: none\n" }
  lines = advertisers.map((offer, ids) => "    {names(ids, wiring)}: {offer}\n")
  "  exceptions:\n{lines.join("")}"
}

fn describe_offer(offer: Offer, wiring: Wiring) -> Text {
  racks = names(offer.racks().list(), wiring)
  routes = match offer.routes {
    :all_but(_) => if racks.is_empty() { "default" } else { "default, except {racks}" }
    :only(_) => if racks.is_empty() { "no routes" } else { "no default, only {racks}" }
  }

  if offer.last_resorts.is_empty() { routes } else { "{routes}; {last_resorts(offer, wiring)}" }
}

fn last_resorts(offer: Offer, wiring: Wiring) -> Text {
  if offer.last_resorts is :only(racks) { return "last resort for {names(racks.list(), wiring)}" }
  others = offer.routes.without(offer.last_resorts).racks().list()
  if others.is_empty() { "last resort" } else { "last resort except for {names(others, wiring)}" }
}

// Sums up the routing tables of the running switches, level by level.
pub fn table_sizes(network: Network, wiring: Wiring) -> Text {
  var rows: List<List<Text>> = [["level", "running", "smallest", "largest", "exception entries"]]
  for level in 0..=wiring.top_level {
    running = wiring.at_level(level).filter(id => network.is_running[id])
    tables = running.map(id => forwarding.table_of(network.switches[id]))
    sizes = tables.map(table => table.entry_count())
    rows.push([
      "{level}",
      "{running.size}",
      sizes.min().map(size => "{size}") else "-",
      sizes.max().map(size => "{size}") else "-",
      "{tables.sum(table => table.exceptions.count())}",
    ])
  }

  columns = unicode.format_table(rows, [:right, :right, :right, :right, :right])
  "  table sizes:\n{columns.lines().map(line => "    {line}\n").join("")}"
}

// Lists a switch's routing table, with one line for each entry.
pub fn routing_table(id: Id, network: Network, wiring: Wiring) -> Text {
  switch = network.switches[id]
  table = forwarding.table_of(switch)
  var text = "  table of {wiring.name(id)}:\n"
  for rack in table.below.list() + table.exceptions.list() {
    route = match forwarding.step(switch, rack, :up) {
      :deliver => "deliver"
      :down(children) => "down to {names(children, wiring)}"
      :up(parents) => "up to {names(parents, wiring)}"
      :drop => panic("a rack has an entry only if the switch has choices for it")
    }

    text.add("    {wiring.name(rack)}: {route}\n")
  }

  if not table.default_parents.is_empty() {
    text.add("    (default): up to {names(table.default_parents, wiring)}\n")
  }

  text
}

pub fn period(period: Period, wiring: Wiring) -> Text {
  start = time.format_duration(period.start)
  span = if period.end is some(end) {
    "{start} to {time.format_duration(end)} ({time.format_duration(end - period.start)})"
  } else {
    "{start} onward"
  }

  heading = "  {span}: {period.cause.label}, {period.pair_count().with_noun("pair", "pairs")}\n"
  heading + flow_lines(period.flows, "    ", wiring)
}

fn flow_lines(groups: [Flows], indent: Str, wiring: Wiring) -> Text {
  var text = ""
  for flows in groups {
    sources = racks_in_brief(flows.sources, wiring)
    text.add("{indent}{sources} -> {racks_in_brief(flows.destinations, wiring)}\n")
  }

  text
}

const short_list = 8

// Names the racks, or in place of a long list of most of them, those that it leaves out.
fn racks_in_brief(racks: [Id], wiring: Wiring) -> Text {
  if racks.size <= max(short_list, wiring.rack_count / 2) { return names(racks, wiring) }
  if racks.size == wiring.rack_count { return "every rack" }
  "every rack but {names(BitSet.of(racks).complement(wiring.rack_count).list(), wiring)}"
}

fn names(ids: [Id], wiring: Wiring) -> Text { ids.sorted().map(id => wiring.name(id)).join(" ") }
