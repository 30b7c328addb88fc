fn passed(summary: Summary) -> Text { "{Verdict<Int>.passed(summary)}" }

fn described(fault: Fault<Int>) -> Text { "{fault}" }

test "a pass prints its summary, and any underflows that were tolerated" {
  expect passed(Summary {}) == "passed: 0 events, peak occupancy 0, 0 left in the queue"
  expect passed(Summary { events: 9, peak: 3, peak_cycle: 40, remaining: 2, underflows: 1 })
    == "passed: 9 events, peak occupancy 3 at cycle 40, 2 left in the queue, 1 underflow tolerated"
}

test "a failure prints its cycle, its fault and the model's contents" {
  mismatch = Mismatch<Int> { index: 2, cycle: 5, fault: :overflow(9), contents: [7, 8] }
  expect "{Verdict<Int>.failed(mismatch)}"
    == "FAILED: cycle 5 (event 2): a full queue accepted 9; the model held [7, 8]"
}

test "each fault says what the trace showed" {
  expect described(:earlier_than(5)) == "the trace goes back from cycle 5"
  expect described(:repeated_cycle) == "the trace repeats this cycle"
  expect described(:wrong_empty(true)) == "the empty flag was true"
  expect described(:wrong_full(false)) == "the full flag was false"
  expect described(:wrong_count(3)) == "the count was 3"
  expect described(:wrong_value(8)) == "a pop returned 8, which isn't the oldest value"
  expect described(:underflow) == "an empty queue was popped"
  expect described(:unflagged_underflow(8)) == "an empty queue returned 8 with no underflow flag"
  expect described(:false_underflow)
    == "a pop was flagged as an underflow, but the queue wasn't empty"
  expect described(:false_refusal(9)) == "a queue with room refused 9"
}

test "no value can break or overwrite a verdict's line" (verdict: Verdict<Text>) {
  expect "{verdict}".bytes.all(byte => byte >= ' ')
}

test "a fault writes its value just as a list of contents would" (fault: Fault<Text>) {
  match fault {
    :wrong_value(value) | :unflagged_underflow(value) | :overflow(value) | :false_refusal(value) =>
      expect "{fault}".contains("{[value]}".trim_prefix("[").trim_suffix("]"))
    // These hold no value. There's no `else`, so that a new fault has to be given an arm.
    :earlier_than(_) | :wrong_empty(_) | :wrong_full(_) | :wrong_count(_) => {}
    :repeated_cycle | :underflow | :false_underflow => {}
  }
}
