import ./inputs { all_but, child, only, parent, switch_after }

fn middle() -> Switch {
  switch_after(:middle, [
    child(10, [0, 1]),
    child(11, [1]),
    parent(20, all_but([0, 2, 3])),
    parent(21, all_but([3])),
    parent(22, only([4])),
  ])
}

fn step_from_middle(rack: Id, heading: Heading) -> Step { step(middle(), rack, heading) }

test step_from_middle {
  0, :up   => :down([10])
  1, :down => :down([10, 11])
  2, :up   => :up([21])
  2, :down => :drop
  3, :up   => :drop
  4, :up   => :up([20, 21, 22])
  5, :up   => :up([20, 21])
  5, :down => :drop
}

test "a table lists the racks below, the exceptions and one default route" {
  routes = table_of(middle())
  expect routes.below.list() == [0, 1] and routes.exceptions.list() == [2, 3, 4]
  expect routes.default_parents == [20, 21] and routes.entry_count() == 6
}

test "a rack switch with no parents delivers only its own traffic" {
  rack = Switch.new(:rack(7))
  expect step(rack, 7, each(Heading.all)) == :deliver and step(rack, 8, :up) == :drop
  expect table_of(rack).entry_count() == 1
}
