import sim
import tasks

fn count_from(line_count: Int) -> Int {
  var checker = CaptureChecker { judge: Judge.new(1, strict, 0), line_count }
  checker.add_line("")
  checker.line_count
}

// No capture could get this far, so the checker starts at the limit.
test "the count of lines panics at its limit, and not before" {
  sim.allow_panics(1)
  expect count_from(Int.max_value() - 1) == Int.max_value()
  expect tasks.isolated(() => count_from(Int.max_value())) fails tasks.StopReport { .. }
}
