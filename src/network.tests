import random
import ./faults { Action }
import ./forwarding
import ./model { Model }
import ./reference { Reference }
import ./samples { two_racks }
import ./trials { Settled, Trial, each_trial, loss_between }
import ./wiring as wirings

fn settled_step(model: Model, id: Id, rack: Id) -> forwarding.Step {
  if id == rack { return :deliver }
  able = model.able_neighbors(id, rack).sorted()
  clear = able.filter(neighbor => model.is_clear(id, neighbor, rack))
  used = if clear.is_empty() { able } else { clear }
  if used.is_empty() { :drop } else if model.reaches(id, rack) { :down(used) } else { :up(used) }
}

test "once news settles, a switch uses the neighbors that can deliver, or the clear ones" (
  seed: u64,
) {
  each_trial(seed, trial => {
    trial.each_settling((model, network) => {
      for id, switch in network.switches {
        for rack in 0..model.rack_count() {
          // With no way to deliver, a switch may still follow its default route.
          step: forwarding.Step = match forwarding.step(switch, rack, :up) {
            :down(ids) => :down(ids.sorted())
            :up(ids) => if model.can_deliver(id, rack) { :up(ids.sorted()) } else { :drop }
            :deliver => :deliver
            :drop => :drop
          }

          expect step == settled_step(model, id, rack)
        }
      }
    })
  })
}

test "once news settles, every rack that has an entry can be reached by it" (seed: u64) {
  each_trial(seed, trial => {
    trial.each_settling((model, network) => {
      for id, switch in network.switches {
        table = forwarding.table_of(switch)
        for rack in table.below.list() + table.exceptions.list() {
          expect loss_between(model, network, id, rack) is none
        }
      }
    })
  })
}

test "after full repair and settling, no exceptions remain" (seed: u64) {
  each_trial(seed, trial => {
    network = trial.each_instant((_, _, _) => {})
    expect network.switches.all(switch => not switch.offer.is_exceptional())
    expect network.switches.all(switch => forwarding.table_of(switch).exceptions.is_empty())
  })
}

fn check_repair(take settled: Settled, parts: [wirings.Part]) {
  if settled.model.stranded_racks().is_empty() { expect settled.change(:repair, parts).is_empty() }
}

test "a repair after news has settled loses nothing, if the running racks reach the top" (
  seed: u64,
) {
  each_trial(seed, trial => {
    trial.each_settling((model, network) => {
      for part in model.broken { check_repair(Settled { model, network }, [part]) }
      check_repair(Settled { model, network }, model.broken.keys())

      // The made-up faults seldom break a top switch, so each is pulled and put back here.
      for top in model.tops().filter(id => model.is_running(id)) {
        var settled = Settled { model, network }
        settled.change(:failure, [:switch(top)])
        check_repair(settled, [:switch(top)])
      }
    })
  })
}

// News goes up, down, up again if a default was withdrawn, across the top, and down.
test "news settles within four passes through the levels" (seed: u64) {
  each_trial(seed, trial => {
    last = trial.faults.last() else return
    hops = 4 * trial.wiring.top_level + 1
    longest_delay = max(trial.timing.delay, trial.model.delays.values().max() else 0s)
    trial.each_instant((_, network, _) => {
      expect network.now <= last.at + trial.timing.detect + hops * longest_delay
    })
  })
}

test "news comes at the same times as in a plain simulation, and says the same" (seed: u64) {
  each_trial(seed, trial => {
    var reference = Reference.new(trial.model, trial.timing)
    trial.each_instant((_, network, _) => {
      // The network may wake sooner and do nothing, if a repair was undone before it was noticed.
      if reference.next_time(trial.faults) is some(at) { expect network.now <= at }
      reference.advance(network.now, trial.faults)
      expect network.is_quiet() == reference.is_settled()
      expect network.message_count == reference.message_count
      for id, switch in network.switches {
        says = reference.says[id]
        expect switch.offer.has_default() == says.has_default
        expect switch.offer.last_resorts.has_default() == says.default_is_last_resort
        for rack, is_offered in says.offered {
          expect switch.offer.covers(rack) == is_offered
          expect switch.offer.last_resorts.has(rack) == says.last_resorts[rack]
          expect switch.report.reach.has(rack) == says.reach[rack]
          expect switch.report.known.has(rack) == says.known[rack]
        }
      }
    })

    expect reference.next_time(trial.faults) is none
  })
}

fn run_quietly(edit network: Network, faults: [Fault]) {
  for fault in faults {
    while network.next_time([]) is some(at) and at < fault.at { network.advance(at, []) }
    network.advance(fault.at, [fault])
  }

  while network.next_time([]) is some(at) { network.advance(at, []) }
}

test "news that's lost in a flap too short to notice in time is sent again" {
  wiring = wirings.parse(two_racks)
  var network = Network.new(wiring, Timing { delay: 2ms, detect: 10ms })

  // t sends its exception for a at 10ms, and the cable to b breaks while that's on its way.
  run_quietly(edit network, faults.parse("0s fail a t\n11ms fail b t\n11.5ms repair b t", wiring))
  expect forwarding.step(network.switches[1], 0, :up) == :up([3])
}

test "a rack that nobody can reach leaves no exceptions" {
  wiring = wirings.parse(two_racks)
  var network = Network.new(wiring, Timing { delay: 1ms, detect: 10ms })
  run_quietly(edit network, faults.parse("0s fail a", wiring))
  expect forwarding.table_of(network.switches[1]).exceptions.is_empty()
}

test "a rack that only a stranded switch reaches is still reached from its own pod" {
  wiring = wirings.parse("level 0 a b\nlevel 1 r s\nlevel 2 t\ncable r a b t\ncable s a b t")
  var network = Network.new(wiring, Timing { delay: 1ms, detect: 10ms })
  run_quietly(edit network, faults.parse("0s fail a r\n0s fail s t", wiring))
  expect forwarding.step(network.switches[1], 0, :up) == :up([3])
}

// Makes a run in which some of a few racks and many top switches fail, and then start together.
fn restart_of_wide_top(edit rng: random.Rng) -> Trial {
  var model = Model { levels: List.filled(rng.between(2, 4), 0) }
  model.levels.grow_by(rng.between(20, 40), 1)
  for rack in model.racks() {
    for top in model.tops() {
      model.cables.push((rack, top))
      model.delays[(rack, top)] = rng.between(1, 3) * 1ms
    }
  }

  ids = (model.racks() + model.tops()).filter(_ => rng.chance(0.8))
  var faults = List<Fault>()
  for (at, action) in [(1s, Action.failure), (2s, Action.repair)] {
    for id in ids { faults.push(Fault { at, action, part: :switch(id) }) }
  }

  timing = Timing { delay: rng.between(1, 3) * 1ms, detect: 10ms }
  Trial { wiring: wirings.parse(model.wiring_text()), model, timing, faults }
}

// Management links grow with the square of the top level, so memory mustn't follow their messages.
test "an instant's news takes room for each cable and switch, and not each management link" (
  seed: u64,
) {
  var rng = random.new(seed), size_before = 0
  trial = restart_of_wide_top(edit rng)
  trial.each_instant((model, network, _) => {
    size = network.in_transit.values().sum(messages => messages.size)
      + network.notices.values().sum(notices => notices.size)

    // Until the repairs are noticed, each link has its own change to tell of, just once.
    if network.now > 2s + trial.timing.detect {
      expect size - size_before <= 2 * model.cables.size + model.levels.size
    }

    size_before = size
  })
}
