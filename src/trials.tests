// Made-up runs, in which the network and the model go through the same faults.
import random { Rng }
import ./faults { Action, Fault }
import ./forwarding { Heading }
import ./model { Model, random_model }
import ./network { Network, Timing }
import ./traffic { Cause, Losses, Survey }
import ./wiring { Part, Wiring, parse }

pub data Trial { model: Model, wiring: Wiring, timing: Timing, faults: List<Fault> }

pub fn random_trial(edit rng: Rng, rack_count: Size) -> Trial {
  model = random_model(edit rng, rack_count)
  wiring = parse(model.wiring_text()) catch e { panic("bad wiring: {e.message}") }

  // At 8ms, the management links are slower than most of the cables that have their own delays.
  timing = Timing { delay: [1ms, 2ms, 3ms, 8ms][rng.below(4)], detect: rng.below(6) * 1ms }
  Trial { model, wiring, timing, faults: model.random_faults(edit rng) }
}

pub fn Trial.with_drains(self, edit rng: Rng) -> Trial {
  Trial { ..self, faults: @model.with_random_drains(@faults, edit rng) }
}

// Calls `check` with each of several trials, since one is small and quick. Each is tried without
// drains, and then with some.
pub fn each_trial(seed: u64, check: fn(Trial)) {
  var rng = random.new(seed)
  for _ in 0..8 {
    rack_count = 1 + rng.below(4)
    trial = random_trial(edit rng, rack_count)
    check(trial)
    check(trial.with_drains(edit rng))
  }
}

// Calls `check` after each instant in which something happens, and returns the settled network.
// It passes each rack's losses, which it asks for only when the survey says that they may be new.
pub fn Trial.each_instant(self, check: fn(Model, Network, [Losses])) -> ignorable Network {
  var model = copy @model, network = Network.new(@wiring, @timing), coming = @faults[..]
  var survey = Survey.new(network, @wiring.rack_count)
  var losses = List.filled_by(@wiring.rack_count, source => survey.losses(source))
  while network.next_time(coming) is some(at) {
    due = coming.filter(fault => fault.at == at)
    coming = coming[due.size..]
    for fault in due { model.apply(fault) }
    activity = network.advance(at, due)
    for source in survey.update(network, activity) { losses[source] = survey.losses(source) }
    check(model, network, losses)
  }

  network
}

// Calls `check` each time that news settles.
pub fn Trial.each_settling(self, check: fn(Model, Network)) {
  @each_instant((model, network, _) => {
    if network.is_quiet() { check(model, network) }
  })
}

// Follows one packet along every path that the tables allow.
fn always_arrives(model: Model, network: Network, at: Size, rack: Size, heading: Heading) -> Bool {
  match forwarding.step(network.switches[at], rack, heading) {
    :deliver => at == rack
    :drop => false
    :down(ids) =>
      ids.all(id => model.works(id, at) and always_arrives(model, network, id, rack, :down))
    :up(ids) => {
      expect heading is :up  // A packet that has started downward never goes up again.
      ids.all(id => model.works(at, id) and always_arrives(model, network, id, rack, :up))
    }
  }
}

// Returns why traffic from one rack to another is being lost, if it is.
pub fn loss_between(model: Model, network: Network, source: Size, rack: Size) -> Cause? {
  if always_arrives(model, network, source, rack, :up) { return none }
  if model.can_deliver(source, rack) { :misrouted } else { :cut_off }
}

// A network whose news has settled, and its model.
pub data Settled { model: Model, network: Network }

// Fails or repairs the parts together, and lets news settle. Returns the pairs whose traffic was
// getting through, and was then lost at some instant.
pub fn Settled.change(edit self, action: Action, parts: [Part]) -> ignorable Set<(Size, Size)> {
  working = @model.all_pairs()
    .filter(((source, rack)) => loss_between(@model, @network, source, rack) is none)
  var due = parts.map(part => Fault { at: @network.now + 1s, action, part })
  for fault in due { @model.apply(fault) }
  var lost = Set<(Size, Size)>()
  while @network.next_time(due) is some(at) {
    @network.advance(at, due)
    due.clear()
    for (source, rack) in working {
      if loss_between(@model, @network, source, rack) is not none { lost.add((source, rack)) }
    }
  }

  lost
}
