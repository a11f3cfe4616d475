import ./inputs { all_but, child, only, parent, switch_after, with_last_resorts }

fn middle() -> Switch {
  switch_after(:middle, [
    child(10, [0, 1]),
    child(11, [1]),
    parent(20, all_but([0, 2, 3])),
    parent(21, all_but([3])),
    parent(22, only([4])),
  ])
}

fn step_from_middle(rack: Id, heading: Heading) -> Step { step(middle(), rack, heading) }

test step_from_middle {
  0, :up   => :down([10])
  1, :down => :down([10, 11])
  2, :up   => :up([21])
  2, :down => :drop
  3, :up   => :up([20, 21])
  3, :down => :drop
  4, :up   => :up([20, 21, 22])
  5, :up   => :up([20, 21])
  5, :down => :drop
}

test "a table lists the racks below, the exceptions and one default route" {
  table = table_of(middle())
  expect table.below.list() == [0, 1] and table.exceptions.list() == [2, 4]
  expect table.default_parents == [20, 21] and table.entry_count() == 5
}

test "a rack switch with no parents delivers only its own traffic" {
  rack = Switch.new(:rack(7))
  expect step(rack, 7, each(Heading.all)) == :deliver and step(rack, 8, :up) == :drop
  expect table_of(rack).entry_count() == 1
}

test "a switch with no default route drops a packet that no parent offers to take" {
  expect step(switch_after(:rack(0), [parent(20, only([0, 1]))]), 2, :up) == :drop
}

fn shunning_middle() -> Switch {
  switch_after(:middle, [
    child(10, [0, 1], last_resorts: [0, 1]),
    child(11, [1]),
    parent(20, all_but([])),
    parent(21, with_last_resorts(all_but([4]), only([2]))),
    parent(22, all_but([2, 3, 4])),
    :cable_drain(20, true),
  ])
}

fn step_with_shunning(rack: Id) -> Step { step(shunning_middle(), rack, :up) }

test step_with_shunning {
  0 => :down([10])
  1 => :down([11])
  2 => :up([20, 21])
  3 => :up([21])
  4 => :up([20])
  5 => :up([21, 22])
}

test "a table shows the choices in use" {
  table = table_of(shunning_middle())
  expect table.exceptions.list() == [2, 3, 4] and table.default_parents == [21, 22]
}

test "a packet with no choices goes to the parents in use for the default route" {
  var switch = switch_after(:middle, [
    parent(20, with_last_resorts(all_but([1]), all_but([1]))),
    parent(21, all_but([1])),
  ])

  expect step(switch, 1, :up) == :up([21])
  switch.receive([:cable_drain(21, true)])
  expect step(switch, 1, :up) == :up([20, 21])
  expect not switch.offer.covers(1) and not switch.offer.last_resorts.has(1)
}

test "a shunned parent's exception needs no entry" {
  inputs = [parent(20, all_but([1])), parent(21, all_but([])), :cable_drain(20, true)]
  expect table_of(switch_after(:rack(0), inputs)).exceptions.is_empty()
}
