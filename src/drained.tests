// What staff rely on when they drain a part.
import random
import ./faults
import ./forwarding
import ./model { Model }
import ./network { Network }
import ./simulation { Detail }
import ./traffic { Survey }
import ./trials { Settled, Trial, each_trial, loss_between }

type Pair = (Id, Id)

data Moment { at: Duration, lost: Set<Pair> }

fn history(trial: Trial) -> List<Moment> {
  var moments: List<Moment> = [Moment { at: 0s, lost: Set() }]
  trial.each_instant((model, network, _) => {
    lost = model.all_pairs()
      .filter(((source, rack)) => loss_between(model, network, source, rack) is not none)
    moments.push(Moment { at: network.now, lost: Set.of(lost) })
  })

  moments
}

fn lost_at(moments: [Moment], at: Duration) -> Set<Pair> {
  moments[moments.partition_point(moment => moment.at <= at) - 1].lost
}

test "drains never make a pair lose traffic when it wouldn't have without them" (seed: u64) {
  each_trial(seed, trial => {
    faults = trial.faults.filter(fault => fault.action is :failure | :repair)
    with_drains = history(trial)
    without = history(Trial { ..trial, faults })
    for moment in with_drains + without {
      expect lost_at(without, moment.at).has_all(lost_at(with_drains, moment.at))
    }
  })
}

// Returns true if some packet that follows the tables crosses a drained part.
fn meets_drain(model: Model, network: Network, id: Id, rack: Id) -> Bool {
  if model.drained.has(:switch(id)) { return true }
  match forwarding.step(network.switches[id], rack, :up) {
    :deliver | :drop => false
    :down(ids) | :up(ids) =>
      ids.any(next => model.is_drained(id, next) or meets_drain(model, network, next, rack))
  }
}

test "once news settles, a pair crosses no drained part if it has a way round them all" (
  seed: u64,
) {
  each_trial(seed, trial => {
    trial.each_settling((model, network) => {
      for (source, rack) in model.all_pairs() {
        if not model.can_deliver(source, rack) { continue }
        expect meets_drain(model, network, source, rack) == not model.has_clear_path(source, rack)
      }
    })
  })
}

// Fails each idle part in turn whenever news settles, and returns how many failures it tried.
fn check_idle_parts(trial: Trial) -> ignorable Int {
  var tried = 0
  trial.each_settling((model, network) => {
    survey = Survey.new(network, trial.wiring.rack_count)
    loads = loads_of(network.switches, survey.paths())
    for part in model.drained {
      is_idle = carried(network.switches, survey.paths(), loads, part).is_empty()
      if model.broken.has(part) {
        expect is_idle
      } else if is_idle and check_failure(model, network, part) {
        tried += 1
      }
    }
  })

  tried
}

// Checks that failing the part loses nothing more, unless it leaves a rack with no path to the top.
fn check_failure(model: Model, network: Network, part: Part) -> Bool {
  var pulled = Settled { model, network }
  lost = pulled.change(:failure, [part])
  if not pulled.model.stranded_racks().is_empty() { return false }
  expect lost.is_empty()
  true
}

test "failing an idle part loses no traffic, if every rack keeps a path to the top" (seed: u64) {
  each_trial(seed, trial => { check_idle_parts(trial) })
}

test "the made-up runs have many idle parts to fail" {
  var tried = 0
  for seed in 0..20 {
    each_trial(u64(seed), trial => { tried += check_idle_parts(trial) })
  }

  expect tried > 200
}

// Returns what the report says each time that news settles.
fn reports_on_settling(trial: Trial) -> List<Text> {
  var report = ""
  detail = Detail { tables: false, trace: false }
  simulation.run(trial.wiring, trial.faults, trial.timing, detail, text => report.add(text))
  pieces: List<Text> = report.split_text(": settled").map(piece => copy piece)
  copy pieces[1..]
}

test "with no warning, failing any or all of the parts reported idle loses no traffic" (seed: u64) {
  var rng = random.new(seed)
  each_trial(seed, trial => {
    var reports = reports_on_settling(trial)
    trial.each_settling((model, network) => {
      report = reports.remove(0)
      if report.contains("warning") { return }
      idle = model.drained.filter(
        part => report.contains("    {faults.part_name(part, trial.wiring)}: idle\n")
      )

      var selections: List<List<Part>> = [idle, idle.filter(_ => rng.chance(0.5))]
      for part in idle { selections.push([part]) }
      for parts in selections {
        var pulled = Settled { model, network }
        expect pulled.change(:failure, parts).is_empty()
      }
    })
  })
}

test "only a part that carries traffic costs a search of the network" (seed: u64) {
  each_trial(seed, trial => {
    var parts: List<Part> = trial.model.cables.map(((lower, upper)) => :cable(lower, upper))
    for id in trial.model.rack_count()..trial.model.levels.size { parts.push(:switch(id)) }
    trial.each_settling((_, network) => {
      survey = Survey.new(network, trial.wiring.rack_count)
      loads = loads_of(network.switches, survey.paths())
      for part in parts {
        fans = carried(network.switches, survey.paths(), loads, part)
        expect is_in_use(network.switches, loads, part) == not fans.is_empty()
      }
    })
  })
}
