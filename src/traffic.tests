import ./trials { each_trial, loss_between }

test "the survey finds the same losses as following each packet does" (seed: u64) {
  each_trial(seed, trial => {
    rack_count = trial.wiring.rack_count
    trial.each_instant((model, network, found) => {
      for source in 0..rack_count {
        for cause in Cause.all {
          expected = List
            .filled_by(rack_count, rack => rack)
            .filter(rack => loss_between(model, network, source, rack) == cause)
          expect found[source].by(cause).list() == expected
        }
      }

      if network.is_quiet() { expect found.all(losses => losses.misrouted.is_empty()) }
    })
  })
}
