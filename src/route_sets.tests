fn any_set() -> RouteSet {
  var racks = BitSet.new()
  if each(false, true) { racks.add(0) }
  if each(false, true) { racks.add(70) }
  if each(false, true) { :all_but(racks) } else { :only(racks) }
}

test "sets of routes combine as sets do, with or without the default route" {
  a = any_set()
  b = any_set()
  routes = [default_route, 0, 1, 70]
  for route in routes {
    expect a.without(b).has(route) == (a.has(route) and not b.has(route))
    expect a.union(b).has(route) == (a.has(route) or b.has(route))
    expect a.intersection(b).has(route) == (a.has(route) and b.has(route))
    expect a.among(b.racks()).has(route) == (a.has(route) and b.racks().has(route))
  }

  expect a.is_empty() == not routes.any(route => a.has(route))
  expect a.is_same(b) == routes.all(route => a.has(route) == b.has(route))
}
