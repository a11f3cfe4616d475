// Steps on a list that has a set of racks for each switch.
import bitset { BitSet }
import ./wiring { Id }

// Adds the racks to the set of each of these switches.
pub fn add_to_each(edit sets: [BitSet], ids: [Id], racks: BitSet) {
  claim every id, set in sets {
    every rack: Int {
      set.has(rack) == ((old sets)[id].has(rack) or (ids.has(id) and racks.has(rack)))
    }
  }

  for id in ids { sets[id].add_all(racks) }
}

// Returns the racks that are in the set of any of these switches.
pub fn union_of(sets: [BitSet], ids: [Id]) -> BitSet {
  claim every rack: Int {
    result.has(rack) == any id in ids { id < sets.size and sets[id].has(rack) }
  }

  var racks = BitSet.new()
  for id in ids { racks.add_all(sets[id]) }
  racks
}
