// Groups pairs of racks, so that they can be listed briefly.
import bitset { BitSet }
import ./wiring { Id }

// Traffic from one rack to each of some others.
pub data Fan { source: Id, destinations: BitSet }

// Traffic from each of the sources to each of the destinations other than itself.
pub data Flows { sources: List<Id>, destinations: List<Id> }

pub fn pair_count(groups: [Flows]) -> Int {
  groups.sum(flows => {
    to_itself = BitSet.of(flows.sources).count_shared(BitSet.of(flows.destinations))
    flows.sources.size * flows.destinations.size - to_itself
  })
}

// Puts together the sources that have the same destinations. Racks that have each other differ only
// in leaving themselves out, so those are put together too.
pub fn merge_sources(fans: [Fan]) -> List<Flows> {
  var sharers = Map<List<u64>, Int>()
  for fan in fans { sharers.increment(fan.racks_involved().key()) }

  var merged = Map<List<u64>, Flows>()
  for fan in fans {
    involved = fan.racks_involved()
    racks = if sharers[involved.key()] > 1 { involved } else { fan.destinations }
    edit flows =
      merged.get_or_insert_by(racks.key(), () => Flows { sources: [], destinations: racks.list() })
    flows.sources.push(fan.source)
  }

  merged.values()
}

fn Fan.racks_involved(self) -> BitSet {
  var racks = copy @destinations
  racks.add(@source)
  racks
}
