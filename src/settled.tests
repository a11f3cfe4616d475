import ./faults { Fault }
import ./network { Network, Timing }
import ./samples { two_racks }
import ./trials { each_trial }
import ./wiring as wirings

test "whenever the network is quiet, news has settled" (seed: u64) {
  each_trial(seed, trial => {
    trial.each_settling((_, network) => {
      expect check_settled(network.switches, network.working_parents())
    })
  })
}

test "news hasn't settled while any is on its way" {
  wiring = wirings.parse(two_racks)
  var network = Network.new(wiring, Timing { delay: 1ms, detect: 10ms })
  network.advance(0s, [Fault { at: 0s, action: :failure, part: :cable(0, 2) }])
  while network.next_time([]) is some(at) {
    expect not check_settled(network.switches, network.working_parents())
    network.advance(at, [])
  }
}
