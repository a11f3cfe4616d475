// Takes a network through its faults, and reports as it goes.
import ./faults { Fault }
import ./network { Network, Timing }
import ./outages { OutageLog }
import ./report
import ./traffic
import ./wiring { Wiring }

// The faults have to be in order of time.
pub fn run<E>(wiring: Wiring, faults: [Fault], timing: Timing, print: fn(Str) fails E) {
  var network = Network.new(wiring, timing)
  print(report.summary(wiring))
  print("\nAt the start\n{settled_state(network, wiring)}")

  var coming = faults, messages_before = 0, outages = OutageLog.new()
  while network.next_time(coming) is some(at) {
    due = coming[..coming.partition_point(fault => fault.at <= at)]
    coming = coming[due.size..]
    if network.is_quiet() { print("\n") }
    for fault in due { print(report.fault(fault, wiring)) }

    network.advance(at, due)
    outages.record(
      at,
      traffic.survey(network.switches, network.working_parents(), wiring.rack_count),
    )
    if network.is_quiet() {
      print(report.settled(at, network.message_count - messages_before))
      print(settled_state(network, wiring))
      messages_before = network.message_count
    }
  }

  periods = outages.periods()
  print(if periods.is_empty() { "\nLost traffic: none\n" } else { "\nLost traffic\n" })
  for period in periods { print(report.period(period, wiring)) }
}

fn settled_state(network: Network, wiring: Wiring) -> Text {
  report.exceptions(network, wiring) + report.table_sizes(network, wiring)
}
