import ./faults { Fault }
import ./network { Network, Timing }
import ./trials { each_trial }
import ./wiring as wirings

test "whenever the network is quiet, news has settled" (seed: u64) {
  each_trial(seed, trial => {
    trial.each_instant((_, network, _) => {
      if network.is_quiet() {
        expect check_settled(network.switches, network.working_parents())
      }
    })
  })
}

test "news hasn't settled while any is on its way" {
  wiring = wirings.parse("level 0 a b\nlevel 1 t u\ncable a t u\ncable b t u")
  var network = Network.new(wiring, Timing { delay: 1ms, detect: 10ms })
  network.advance(0s, [Fault { at: 0s, action: :failure, part: :cable(0) }])
  while network.next_time([]) is some(at) {
    expect not check_settled(network.switches, network.working_parents())
    network.advance(at, [])
  }
}
