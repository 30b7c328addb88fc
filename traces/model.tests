import sim
import tasks

test "values leave in the order that they came" {
  var model = Model<Text>.new(2)
  _ = model.drive(push: "a")
  _ = model.drive(push: "b")
  expect model.contents() == ["a", "b"]
  expect model.drive(pop: true).pop == :returned("a")
  expect model.drive(push: "c", pop: true).pop == :returned("b")
  expect model.contents() == ["c"]
}

test "an event has the next cycle number, and the flags from before the edge" {
  var model = Model<Int>.new(1)
  expect model.drive(push: 7)
    == Event { cycle: 0, push: :accepted(7), empty: true, full: false, count: 0 }
  expect model.drive(pop: true)
    == Event { cycle: 1, pop: :returned(7), empty: false, full: true, count: 1 }
}

test "a full queue refuses a push, even as it pops" {
  var model = Model<Int>.new(1)
  _ = model.drive(push: 7)
  expect model.drive(push: 8, pop: each(false, true)).push == :refused(8)
  expect not model.contents().has(8)
}

test "an empty queue holds back a pop, even as it pushes" {
  var model = Model<Int>.new(1)
  expect model.drive(pop: true).pop is none
  expect model.drive(push: 7, pop: true).pop is none
  expect model.contents() == [7]
}

test "a queue with no capacity is both empty and full" {
  var model = Model<Int>.new(0)
  expect model.drive(push: 7, pop: true)
    == Event { cycle: 0, push: :refused(7), empty: true, full: true, count: 0 }
}

fn drive_from(cycle: Int) -> Event<Int> {
  var model = Model<Int> { capacity: 1, cycle, values: Deque() }
  model.drive()
}

// No trace could get this far, so the model starts at the limit.
test "the count of events panics at its limit, and not before" {
  sim.allow_panics(1)
  expect drive_from(Int.max_value() - 1).cycle == Int.max_value() - 1
  expect tasks.isolated(() => drive_from(Int.max_value())) fails tasks.StopReport { .. }
}
