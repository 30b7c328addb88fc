import ./columns { Column, Layout }

const all_but_reset = "cycle,push,refused,push_data,pop,underflow,pop_data,empty,full,count"
const every_column = "cycle,reset,push,refused,push_data,pop,underflow,pop_data,empty,full,count"

// Reads a line whose pop, if it has one, takes the line's own value.
fn event_on(line: Str, header: Str = all_but_reset) -> Event<Hex> {
  layout = Layout.parse(header)
  cells = Cells.parse(layout, 2, line)
  var row = Row.read(cells, is_repeat: false, is_value_taken: false)
  if row.awaits_value { row.supply(cells.required_cell(:pop_data)) }
  if row.problem is some(problem) { fail problem }
  row.event
}

fn problem_on(line: Str, header: Str = all_but_reset) -> Text? {
  _ = event_on(line, header) catch problem { return "{problem}" }
  none
}

test "each cell goes to its own part of the event" {
  a = try Hex.parse("a")
  b = try Hex.parse("b")
  expect event_on("7,1,0,a,1,0,b,0,1,3")
    == Event { cycle: 7, push: :accepted(a), pop: :returned(b), empty: false, full: true, count: 3 }
  expect event_on(" 007 , 1,1,0A, 1,1,b, 1,0,0 ") == Event {
    cycle: 7,
    push: :refused(a),
    pop: :underflow(unread_stale_value),
    empty: true,
    full: false,
    count: 0,
  }
}

test "an absent refused or underflow is 0, and an absent flag isn't checked" {
  a = try Hex.parse("a")
  expect event_on("7,1,a,1,a", "cycle,push,push_data,pop,pop_data")
    == Event { cycle: 7, push: :accepted(a), pop: :returned(a) }
}

test "a cell that isn't read may hold anything" {
  junk = each("xx", "", "\t", "#", "é")
  expect problem_on("7,0,{junk},{junk},0,{junk},{junk},0,0,0") is none
  expect problem_on("7,0,0,0,1,1,{junk},0,0,0") is none
}

test "a reset's other cells aren't read" {
  rest = ",{each("x", "", "0", "1")}".repeat(Column.all.size - 2)
  expect event_on("7,1{rest}", every_column) == Event { cycle: 7, reset: true }
}

test "the first bad cell in the table's order is reported, whatever the line's order" {
  good = ["7", "0", "1", "1", "a", "1", "0", "a", "0", "0", "0"]
  first = each(0..Column.all.size)
  cells = List.filled_by(Column.all.size, at => if at < first { good[at] } else { "z" })
  header = every_column.split(',').list().reversed().join(",")
  expect problem_on(cells.reversed().join(","), header) == "{Column.all[first].name} is \"z\""
}

test "a bit is 0 or 1 and nothing else" {
  cell = each("", "2", "01", "00", "x", "true", "1 1")
  expect problem_on("7,{cell},0,0,0,0,0,0,0,0") == "push is \"{cell}\""
  expect problem_on("7,{cell},0,0,0,0,0,0,0,0,0", every_column) == "reset is \"{cell}\""
}

test "a decimal is digits alone, up to 2^63 - 1" {
  expect event_on("09223372036854775807,0,0,0,0,0,0,0,0,9223372036854775807")
    is Event { cycle: 9223372036854775807, count: some(9223372036854775807), .. }
  cell =
    each("", "-1", "-0", "+1", "1_0", "1.0", "a", "9223372036854775808", "18446744073709551617")
  expect problem_on("{cell},0,0,0,0,0,0,0,0,0") == "cycle is \"{cell}\""
  expect problem_on("7,0,0,0,0,0,0,0,0,{cell}") == "count is \"{cell}\""
}

test "a tab isn't a space" {
  expect problem_on("7,1,0, a\t ,0,0,0,0,0,0") == `push_data is "a\x09"`
}

test "the wrong number of cells comes before any bad one" {
  expect problem_on("junk") == "expected 10 cells, found 1"
  expect problem_on("x,0,0,0,0,0,0,0,0,0,") == "expected 10 cells, found 11"
}

test "a good pop isn't in its event until its value has come" {
  layout = Layout.parse(all_but_reset)
  var row =
    Row.read(Cells.parse(layout, 2, "7,0,0,0,1,0,a,0,0,1"), is_repeat: false, is_value_taken: false)
  expect row.awaits_value and row.event.pop is none
  row.supply("b")
  expect not row.awaits_value and row.event.pop == :returned(try Hex.parse("b"))
}

test "a missing value comes before a bad flag" {
  layout = Layout.parse(all_but_reset)
  var row =
    Row.read(Cells.parse(layout, 2, "7,0,0,0,1,0,a,x,0,0"), is_repeat: false, is_value_taken: false)
  row.supply(none)
  expect row.problem == :missing_value
}
