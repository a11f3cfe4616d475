// Sets of routes. A switch has a route for each rack, and a default route.
import bitset { BitSet }

// A route is named by its rack's number, or by this, which no rack has.
pub const default_route = -1

// A set names only the racks that differ from the default route, so it's usually small.
pub type RouteSet =
  | all_but(BitSet)  // The default route, and every rack but these.
  | only(BitSet)     // These racks, and no default route.

pub fn RouteSet.new() -> RouteSet { :only(BitSet.new()) }

pub fn RouteSet.has_default(self) -> Bool {
  claim result == @has(default_route)

  self is :all_but(_)
}

pub fn RouteSet.has(self, route: Int) -> Bool {
  match self {
    :all_but(racks) => not racks.has(route)
    :only(racks) => racks.has(route)
  }
}

// Returns the racks that the set names.
pub fn RouteSet.racks(self) -> read BitSet {
  match self {
    :all_but(racks) | :only(racks) => racks
  }
}

pub fn RouteSet.is_empty(self) -> Bool {
  claim result == every route: Int { not @has(route) }

  not @has_default() and @racks().is_empty()
}

pub fn RouteSet.is_same(self, other: RouteSet) -> Bool {
  claim result == every route: Int { @has(route) == other.has(route) }

  @has_default() == other.has_default() and same_racks(@racks(), other.racks())
}

// Returns the racks that are in the set, in a network that has so many.
pub fn RouteSet.members(self, rack_count: Size) -> BitSet {
  claim every rack in 0..rack_count { result.has(rack) == @has(rack) }

  if @has_default() { @racks().complement(rack_count) } else { copy @racks() }
}

// Returns those of the racks that are in the set.
pub fn RouteSet.among(self, racks: BitSet) -> BitSet {
  claim every rack: Int { result.has(rack) == (racks.has(rack) and @has(rack)) }

  var found = if @has_default() { copy racks } else { copy @racks() }
  if @has_default() { found.remove_all(@racks()) } else { found.retain_all(racks) }
  found
}

pub fn RouteSet.without(take self, other: RouteSet) -> RouteSet {
  claim every route: Int {
    result.has(route) == ((old self).has(route) and not other.has(route))
  }

  has_default = @has_default()
  var racks = match take self {
    :all_but(named) | :only(named) => named
  }

  match other {
    :only(removed) if has_default => racks.add_all(removed)
    :only(removed) => racks.remove_all(removed)
    :all_but(kept) => {
      racks.retain_all(kept)
      if has_default { racks.toggle_all(kept) }
    }
  }

  if has_default and not other.has_default() { :all_but(racks) } else { :only(racks) }
}

pub fn RouteSet.union(take self, other: RouteSet) -> RouteSet {
  claim every route: Int {
    result.has(route) == ((old self).has(route) or other.has(route))
  }

  @inverse().without(other).inverse()
}

pub fn RouteSet.intersection(take self, take other: RouteSet) -> RouteSet {
  claim every route: Int {
    result.has(route) == ((old self).has(route) and (old other).has(route))
  }

  @without(other.inverse())
}

fn RouteSet.inverse(take self) -> RouteSet {
  match take self {
    :all_but(racks) => :only(racks)
    :only(racks) => :all_but(racks)
  }
}

pub fn same_racks(a: BitSet, b: BitSet) -> Bool { a.has_all(b) and b.has_all(a) }
