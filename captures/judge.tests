import ../mode { strict }
import ./columns { Layout }

test "no line is kept after one whose cycle will be refused, while a pop waits" {
  layout = Layout.parse("cycle,push,push_data,pop,pop_data")
  var judge = Judge.new(2, strict, latency: 1)
  expect judge.add(Cells.parse(layout, 2, "2,0,x,1,x")) is none

  stuck = "{each(1, 2)},0,x,0,x"
  for line in 3..100 { expect judge.add(Cells.parse(layout, line, stuck)) is none }
  expect judge.backlog.rows.size == 2
}
