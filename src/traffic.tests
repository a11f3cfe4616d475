import ./reference { Reference }
import ./trials { Trial, each_trial, loss_between }

test "the survey finds the same losses as following each packet does" (seed: u64) {
  each_trial(seed, trial => {
    rack_count = trial.wiring.rack_count
    trial.each_instant((model, network, found) => {
      for source in 0..rack_count {
        for cause in Cause.all {
          expected = List
            .filled_by(rack_count, rack => rack)
            .filter(rack => loss_between(model, network, source, rack) == cause)
          expect found[source].by(cause).list() == expected
        }
      }

      if network.is_quiet() { expect found.all(losses => losses.misrouted.is_empty()) }
    })
  })
}

// Returns true if every packet would arrive, were each switch to drop those it has no choices for.
fn arrives_unaided(reference: Reference, id: Id, rack: Id, is_rising: Bool) -> Bool {
  if id == rack { return true }
  rises = is_rising and not reference.says[id].reach[rack]
  choices = if rises { reference.parents_for(id, rack) } else { reference.children_for(id, rack) }
  not choices.is_empty() and choices.all(next => {
    reference.model.works(min(id, next), max(id, next))
      and arrives_unaided(reference, next, rack, rises)
  })
}

// Checks that the default route loses no pair's traffic, and returns how often it saved one's.
fn check_default_route(trial: Trial) -> ignorable Int {
  var reference = Reference.new(trial.model, trial.timing), saved = 0
  trial.each_instant((model, network, found) => {
    reference.advance(network.now, trial.faults)
    for source, losses in found {
      for rack in 0..model.rack_count() {
        is_lost = losses.misrouted.has(rack) or losses.cut_off.has(rack)
        if arrives_unaided(reference, source, rack, is_rising: true) {
          expect not is_lost
        } else if not is_lost {
          saved += 1
        }
      }
    }
  })

  saved
}

test "taking the default route loses no traffic that dropping the packet wouldn't" (seed: u64) {
  each_trial(seed, trial => { check_default_route(trial) })
}

test "the made-up runs have traffic that only the default route saves" {
  var saved = 0
  for seed in 0..100 {
    each_trial(u64(seed), trial => { saved += check_default_route(trial) })
  }

  expect saved > 400
}
