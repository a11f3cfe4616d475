// The three things that staff rely on when they drain a part.
import ./forwarding
import ./model { Model }
import ./network { Network }
import ./traffic { Survey }
import ./trials { Trial, each_trial, loss_between }

type Pair = (Id, Id)

data Moment { at: Duration, lost: Set<Pair> }

fn history(trial: Trial) -> List<Moment> {
  var moments: List<Moment> = [Moment { at: 0s, lost: Set() }]
  trial.each_instant((model, network, _) => {
    lost = model.all_pairs()
      .filter(((source, rack)) => loss_between(model, network, source, rack) is not none)
    moments.push(Moment { at: network.now, lost: Set.of(lost) })
  })

  moments
}

fn lost_at(moments: [Moment], at: Duration) -> Set<Pair> {
  moments[moments.partition_point(moment => moment.at <= at) - 1].lost
}

test "drains never make a pair lose traffic when it wouldn't have without them" (seed: u64) {
  each_trial(seed, trial => {
    faults = trial.faults.filter(fault => fault.action is :failure | :repair)
    with_drains = history(trial)
    without = history(Trial { ..trial, faults })
    for moment in with_drains + without {
      expect lost_at(without, moment.at).has_all(lost_at(with_drains, moment.at))
    }
  })
}

// Returns true if some packet that follows the tables crosses a drained part.
fn meets_drain(model: Model, network: Network, id: Id, rack: Id) -> Bool {
  if model.drained.has(:switch(id)) { return true }
  match forwarding.step(network.switches[id], rack, :up) {
    :deliver | :drop => false
    :down(ids) | :up(ids) =>
      ids.any(next => model.is_drained(id, next) or meets_drain(model, network, next, rack))
  }
}

test "once news settles, a pair crosses no drained part if it has a way round them all" (
  seed: u64,
) {
  each_trial(seed, trial => {
    trial.each_instant((model, network, _) => {
      if not network.is_quiet() { return }
      for (source, rack) in model.all_pairs() {
        if not model.can_deliver(source, rack) { continue }
        expect meets_drain(model, network, source, rack) == not model.has_clear_path(source, rack)
      }
    })
  })
}

fn all_reach_the_top(model: Model) -> Bool {
  tops = List.filled_by(model.levels.size, id => Id(id)).filter(id => model.is_top(id))
  List
    .filled_by(model.rack_count(), rack => tops.any(top => model.reaches(top, rack)))
    .all(it => it)
}

// Fails each idle part in turn whenever news settles, and returns how many failures it tried.
fn check_idle_parts(trial: Trial) -> ignorable Int {
  var tried = 0
  trial.each_instant((model, network, _) => {
    if not network.is_quiet() { return }
    survey = Survey.new(network, trial.wiring.rack_count)
    loads = loads_of(network.switches, survey.paths())
    for part in model.drained {
      is_idle =
        carried(network.switches, survey.paths(), loads, place_of(part, trial.wiring)).is_empty()
      if model.broken.has(part) {
        expect is_idle
      } else if is_idle and check_failure(model, network, part) {
        tried += 1
      }
    }
  })

  tried
}

// Checks that failing the part loses nothing more, unless it leaves a rack with no path to the top.
fn check_failure(before: Model, settled: Network, part: Part) -> Bool {
  var model = copy before, network = copy settled
  var due: List<Fault> = [Fault { at: settled.now + 1s, action: :failure, part }]
  model.apply(due[0])
  if not all_reach_the_top(model) { return false }
  while network.next_time(due) is some(at) {
    network.advance(at, due)
    due.clear()
    for (source, rack) in model.all_pairs() {
      expect loss_between(model, network, source, rack)
        == loss_between(before, settled, source, rack)
    }
  }

  true
}

test "failing an idle part loses no traffic, if every rack keeps a path to the top" (seed: u64) {
  each_trial(seed, trial => { check_idle_parts(trial) })
}

test "the made-up runs have many idle parts to fail" {
  var tried = 0
  for seed in 0..20 {
    each_trial(u64(seed), trial => { tried += check_idle_parts(trial) })
  }

  expect tried > 200
}
