import ./inputs { all_but, child, only, parent, peer, switch_after, with_last_resorts }

test "a top switch makes exceptions of the racks that only its peers reach" {
  var top = switch_after(:top, [child(10, [0, 1]), peer(21, [0, 1, 2]), peer(22, [1, 3])])
  expect top.offer.says_same(all_but([2, 3]))
  top.receive([child(11, [2]), :lost(22)])
  expect top.offer.says_same(all_but([]))
}

test "a top switch that reaches nothing offers nothing" {
  expect switch_after(:top, [peer(21, [0])]).offer.says_same(only([]))
}

test "an exception is passed on only when all the parents have it" {
  var middle = switch_after(:middle, [parent(20, all_but([1, 2])), parent(21, all_but([2, 3]))])
  expect middle.offer.says_same(all_but([2]))
  middle.receive([:lost(21)])
  expect middle.offer.says_same(all_but([1, 2]))
}

test "an exception stops at a switch that has another way to the rack" {
  inputs = [parent(20, all_but([1, 2, 3])), child(1, [1]), parent(21, only([2]))]
  expect switch_after(:middle, inputs).offer.says_same(all_but([3]))
}

test "a switch with no way to the top lists what it can deliver" {
  middle = switch_after(:middle, [child(1, [1]), parent(21, only([2]))])
  expect middle.offer.says_same(only([1, 2]))
}

test "a rack tells its parents of racks that were offered without a default route" {
  rack = switch_after(:rack(0), [parent(10, only([0, 1])), parent(11, all_but([2]))])
  expect rack.report.reach.list() == [0] and rack.report.known.list() == [0, 1]
}

test "only what has changed is sent again" {
  var middle = switch_after(:middle, [parent(20, all_but([])), parent(21, all_but([]))])
  expect middle.receive([child(100, [100])]) == Changes { report: true, offer: false, routes: true }
  expect middle.receive([parent(20, all_but([200]))])
    == Changes { report: false, offer: false, routes: true }
  expect middle.receive([:lost(21)]) == Changes { report: false, offer: true, routes: true }
}

test "a peer's news affects a top switch just when it's the first or the last to know of a rack" {
  var top = switch_after(:top, [child(10, [0]), peer(21, [0]), peer(22, [])])
  affected = Changes { report: false, offer: true, routes: true }
  unaffected = Changes { report: false, offer: false, routes: false }
  expect top.receive([peer(21, [])]) == unaffected
  expect top.receive([peer(21, [100])]) == affected
  expect top.receive([peer(22, [100])]) == unaffected
  expect top.receive([peer(21, [])]) == unaffected
  expect top.receive([peer(22, []), peer(21, [100])]) == unaffected
  expect top.receive([peer(21, [])]) == affected
}

test "what arrives at one instant is taken in order" {
  middle = switch_after(:middle, [
    child(1, [1]),
    child(2, [2]),
    child(3, [3]),
    child(1, [4]),
    :lost(2),
    :lost(3),
    child(3, [5]),
  ])
  expect middle.report.reach.list() == [4, 5]
}

test "a drained switch calls all its routes last resorts, until it's undrained" {
  var middle = switch_after(:middle, [child(10, [0]), parent(20, all_but([1]))])
  expect middle.receive([:switch_drain(true)])
    == Changes { report: true, offer: true, routes: true }
  expect middle.offer.says_same(with_last_resorts(all_but([1]), all_but([1])))
  expect middle.report.last_resorts.list() == [0]
  middle.receive([:switch_drain(false)])
  expect middle.offer.says_same(all_but([1])) and middle.report.last_resorts.is_empty()
}

test "a route is a last resort only when all its choices are shunned" {
  var middle = switch_after(:middle, [
    child(10, [0, 1], last_resorts: [0, 1]),
    child(11, [1]),
    parent(20, with_last_resorts(all_but([4]), only([2, 3]))),
    parent(21, all_but([3, 4])),
  ])
  expect middle.offer.says_same(with_last_resorts(all_but([4]), only([0, 3])))
  middle.receive([:cable_drain(21, true)])
  expect middle.offer.says_same(with_last_resorts(all_but([4]), only([0, 2, 3])))
  middle.receive([:cable_drain(20, true)])
  expect middle.offer.says_same(with_last_resorts(all_but([4]), all_but([1, 4])))
  expect middle.report.last_resorts.list() == [0]
}

test "a top switch tells its children of last resorts, and not its peers" {
  var top = switch_after(:top, [child(10, [0]), peer(21, [0])])
  drain: Input = each(:switch_drain(true), :cable_drain(10, true))
  expect top.receive([drain]) == Changes { report: false, offer: true, routes: true }
}
