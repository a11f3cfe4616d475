import ./trials { each_trial, loss_between }

// One pair's loss, from its start to its end.
data Spell { pair: (Id, Id), cause: Cause, start: Duration, end: Duration? = none }

test "the periods are just the unbroken spells in which each pair loses traffic" (
  seed: u64,
  repairs_all: Bool,
) {
  each_trial(seed, whole => {
    var trial = copy whole
    if not repairs_all { trial.faults.truncate(trial.faults.size / 2) }
    var log = OutageLog.new(), expected = List<Spell>()
    trial.each_instant((model, network, losses) => {
      for source, lost in losses { log.record(network.now, source, lost) }
      for (source, rack) in model.all_pairs() {
        pair = (source, rack)
        loss = loss_between(model, network, source, rack)
        if edit expected.first_where(spell => spell.pair == pair and spell.end is none)
            is some(open) {
          if loss == open.cause { continue }
          open.end = network.now
        }

        if loss is some(cause) { expected.push(Spell { pair, cause, start: network.now }) }
      }
    })

    var found = List<Spell>()
    for period in log.periods() {
      Period { cause, start, end, .. } = period
      for flows in period.flows {
        for source in flows.sources {
          for rack in flows.destinations.filter(rack => rack != source) {
            found.push(Spell { pair: (source, rack), cause, start, end })
          }
        }
      }
    }

    expect log.periods().sum(period => period.pair_count()) == expected.size
    expect found.size == expected.size and Set.of(found) == Set.of(expected)
  })
}

test "racks whose losses differ only beyond the 64th rack get lines of their own" {
  var log = OutageLog.new()
  for source, rack in [64, 65, 64] {
    log.record(1s, source, Losses { misrouted: BitSet.of([9, Size(rack)]), cut_off: BitSet.new() })
  }

  expect log.periods()[0].flows == [
    Flows { sources: [0, 2], destinations: [9, 64] },
    Flows { sources: [1], destinations: [9, 65] },
  ]
}
