fn problem_in(header: [u8]) -> Text? {
  _ = Layout.parse(header) catch problem { return "{problem}" }
  none
}

test "columns may come in any order, among any that are ignored" {
  layout = Layout.parse("_time, pop, pop_data, cycle, push, push_data, _time, refused, full ,_")
  expect layout.width == 10
  expect Column.all.map(column => layout.position(column))
    == [3, none, 4, 7, 5, 1, none, 2, none, 8, none]
}

test "the leftmost unknown or repeated name is reported, before any that's missing" {
  expect problem_in("cycle,push,ful,push") == `unknown column "ful"`
  expect problem_in("cycle,push,push,ful") == `repeated column "push"`
  expect problem_in("reset,cycle,reset") == `repeated column "reset"`
  expect problem_in("Cycle") == `unknown column "Cycle"`
  expect problem_in("cycle,push,push_data,pop,pop_data,") == `unknown column ""`
}

test "the first missing column in the table's order is reported" {
  expect problem_in("_time") == `missing column "cycle"`
  expect problem_in("pop_data,pop,cycle") == `missing column "push"`
  expect problem_in("pop_data,cycle,push") == `missing column "push_data"`
  expect problem_in("push_data,cycle,push") == `missing column "pop"`
  expect problem_in("pop,push_data,cycle,push") == `missing column "pop_data"`
}

test "a name is printed so that a stray byte in it shows" {
  expect problem_in("cycle\r") == `unknown column "cycle\x0d"`
  expect problem_in([0xff]) == `unknown column "�"`
}
