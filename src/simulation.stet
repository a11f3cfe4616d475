// Takes a network through its faults, and reports as it goes.
import ./drain_log { DrainLog }
import ./drained { carried, loads_of }
import ./faults { Fault }
import ./guarantees { working_paths_keep_to_choices }
import ./network { Network, Timing }
import ./outages { OutageLog }
import ./report
import ./settled { assert_settled, is_settled, settling_orders_neighbors }
import ./stranded { racks_to_warn_of }
import ./traffic { Survey }
import ./wiring { Id, Part, Wiring }

// What to report beyond the usual.
pub data Detail { tables: Bool, trace: Bool }

// The faults have to be in order of time.
pub fn run<E>(
  wiring: Wiring,
  faults: [Fault],
  timing: Timing,
  detail: Detail,
  print: fn(Str) fails E,
) {
  var network = Network.new(wiring, timing)
  var survey = Survey.new(network, wiring.rack_count)
  assert_settled(network.switches, survey.parents())
  print(report.summary(wiring))
  print("\nAt the start\n")
  print_settled(network, survey, [], wiring, detail, print)

  var coming = faults
  var messages_before = 0
  var drains = DrainLog.new()
  var outages = OutageLog.new()
  while network.next_time(coming) is some(at) {
    due = coming[..coming.partition_point(fault => fault.at <= at)]
    coming = coming[due.size..]
    if network.is_quiet() { print("\n") }
    for fault in due {
      print(report.fault(fault, wiring))
      drains.record(fault)
    }

    activity = network.advance(at, due)
    for id in activity.new_offers {
      // A rack switch has no children to advertise to.
      if detail.trace and id >= wiring.rack_count { print(report.new_offer(id, network, wiring)) }
    }

    sources = survey.update(network, activity)
    log_losses(edit outages, sources, survey, network)
    if network.is_quiet() {
      assert_settled(network.switches, survey.parents())
      print(report.settled(at, network.message_count - messages_before))
      print_settled(network, survey, drains.parts(), wiring, detail, print)
      messages_before = network.message_count
    }
  }

  periods = outages.periods()
  print(if periods.is_empty() { "\nLost traffic: none\n" } else { "\nLost traffic\n" })
  for period in periods { print(report.period(period, wiring)) }
}

fn log_losses(edit outages: OutageLog, sources: [Id], survey: Survey, network: Network) {
  // The survey mustn't be of an earlier instant.
  proved require identical(survey.network, network)

  for source in sources { outages.record(network.now, source, survey.losses(source)) }
}

fn print_settled<E>(
  network: Network,
  survey: Survey,
  drained: [Part],
  wiring: Wiring,
  detail: Detail,
  print: fn(Str) fails E,
) {
  proved require identical(survey.network, network)
    and is_settled(network.switches, survey.parents())

  if not drained.is_empty() { print_drained(drained, network, survey, wiring, print) }
  print(report.exceptions(network, wiring))
  print(report.table_sizes(network, wiring))
  if not detail.tables { return }
  for id, is_running in network.is_running {
    if is_running { print(report.routing_table(id, network, wiring)) }
  }
}

fn print_drained<E>(
  parts: [Part],
  network: Network,
  survey: Survey,
  wiring: Wiring,
  print: fn(Str) fails E,
) {
  proved require identical(survey.network, network)
    and is_settled(network.switches, survey.parents())

  proof settling_orders_neighbors(network, survey.parents())
  proof working_paths_keep_to_choices(survey, survey.parents())
  print("  drained:\n")
  loads = loads_of(network.switches, survey.paths())
  var idle = Set<Part>()
  for part in parts {
    fans = carried(network.switches, survey.paths(), loads, part)
    print(report.drained(part, fans, wiring))
    if fans.is_empty() { idle.add(part) }
  }

  if racks_to_warn_of(network, survey.parents(), idle) is some(racks) {
    print(report.warning(racks, wiring))
  }
}
