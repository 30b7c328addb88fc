// The promises about captures, each stated of the real functions. Like trace_promises.stet, this
// file is only here for its proofs.

must be proved

part proofs/capture_promises

import ../captures/capture { design_of, events_of, latency_of }
import ../captures/hex { is_hex }
import ../fifoscore {
  Answer, CaptureChecker, Event, Hex, Latency, Mismatch, Mode, Problem, Summary, Verdict,
  check_capture, replay,
}
import ./capture_rules {
  Context, Line, answers_lines, are_all_resets, cell_in, cells_of, context_at, cycle_of,
  event_lines, has_bad_header, has_popped_in, header_at, is_good_header, is_line_problem, is_one,
  is_skipped_under, is_right_answer, is_understood, reads_as, shows, spells,
}
import ./trace_rules {
  Design, drop_count, is_correct, is_first_mismatch, is_right_verdict, may_follow, pop_count,
  pushed, repeat_count, summarizes, underflow_count,
}

// A capture passes only if it leaves reset, and every event line was understood.
pub proof fn pass_understood_every_line(capacity: Size, text: [u8], mode: Mode, latency: Latency) {
  spec lines = event_lines(text.line_list())

  claim if check_capture(capacity, text, mode, latency) returns :passed(summary) {
    summary.events == lines.size
      and (any line in lines { not is_one(line, :reset) })
      and every at, line in lines { is_understood(line, context_at(lines, latency, at)) }
  }
}

// Nothing in an ignored column can hide an event. In a pass, a line that has a cell for each column
// is one of those event lines, unless the cell of a column that isn't ignored begins with `#`.
pub proof fn pass_skipped_no_line_for_a_note(
  capacity: Size,
  text: [u8],
  mode: Mode,
  latency: Latency,
  header: Size,
  at: Size,
) {
  spec texts = text.line_list()

  require header < at < texts.size, header_at(texts) == header
  require fills_columns(cells_of(texts[at]), cells_of(texts[header]))

  claim if check_capture(capacity, text, mode, latency) returns :passed(_) {
    any line in event_lines(texts) { line.number == at + 1 and line.cells == cells_of(texts[at]) }
  }

  if not has_bad_header(texts) {
    full_line_is_not_skipped(cells_of(texts[header]), texts[at])
    is_among_event_lines(texts, header, at)
  }
}

spec fn fills_columns(cells: [[u8]], names: [[u8]]) -> Bool {
  cells.size == names.size
    and every at, cell in cells { names[at].starts_with("_") or not cell.starts_with("#") }
}

// No bad pop gets through. In a pass, the nth good pop since the last reset has a line at just its
// latency whose `pop_data` is hex, and is the number that the nth accepted push since that reset
// had on an earlier line. This goes by the cells, and not by events or the search for a value, so
// it would catch a slip in those.
pub proof fn pass_checked_every_pop(
  capacity: Size,
  text: [u8],
  mode: Mode,
  latency: Latency,
  start: Size,
  at: Size,
) {
  spec lines = event_lines(text.line_list())

  require is_stretch(lines, start, at), at < lines.size, is_good_pop(lines[at])

  claim if check_capture(capacity, text, mode, latency) returns :passed(_) {
    delivers_oldest(lines, latency, start, at)
  }

  spec design = mode.design(capacity)
  prove every seen: ProofOnly<List<Event<Hex>>> {
    if seen.size == lines.size and reads_as(lines, latency, seen) and is_correct(design, seen) {
      delivers_oldest(lines, latency, start, at)
    }
  } by {
    correct_delivers_oldest(design, lines, latency, seen, start, at)
  }
}

// No value is left unread because another stood in for it. In a pass, no two good pops were checked
// against the same line.
pub proof fn pass_shared_no_value(
  capacity: Size,
  text: [u8],
  mode: Mode,
  latency: Latency,
  earlier: Size,
  later: Size,
) {
  spec lines = event_lines(text.line_list())

  require earlier < later < lines.size, is_good_pop(lines[earlier]), is_good_pop(lines[later])

  claim if check_capture(capacity, text, mode, latency) returns :passed(_) {
    value_line(lines, latency, earlier) != value_line(lines, latency, later)
  }

  spec design = mode.design(capacity)
  prove every seen: ProofOnly<List<Event<Hex>>> {
    if seen.size == lines.size and reads_as(lines, latency, seen) and is_correct(design, seen) {
      value_line(lines, latency, earlier) != value_line(lines, latency, later)
    }
  } by {
    correct_shares_no_value(design, lines, latency, seen, earlier, later)
  }
}

// No flag goes unchecked for a whole cycle. In a pass, the first line of a cycle, unless it's a
// reset, has in each flag column what the cells since the last reset say that it should.
pub proof fn pass_checked_each_cycles_flags(
  capacity: Size,
  text: [u8],
  mode: Mode,
  latency: Latency,
  start: Size,
  at: Size,
) {
  spec lines = event_lines(text.line_list())

  require start <= at, is_stretch(lines, start, at + 1)
  require every earlier in 0..at { cycle_of(lines[earlier]) != cycle_of(lines[at]) }

  claim if check_capture(capacity, text, mode, latency) returns :passed(_) {
    has_true_flags(lines[at], capacity, held_after(lines[start..at]))
  }

  spec design = mode.design(capacity)
  prove every seen: ProofOnly<List<Event<Hex>>> {
    if seen.size == lines.size and reads_as(lines, latency, seen) and is_correct(design, seen) {
      has_true_flags(lines[at], capacity, held_after(lines[start..at]))
    }
  } by {
    correct_has_true_flags(design, lines, latency, seen, start, at)
  }
}

spec fn held_after(lines: [Line]) -> Int {
  lines.filter(line => is_accepted(line)).size - lines.count(line => is_good_pop(line))
}

spec fn has_true_flags(line: Line, capacity: Int, held: Int) -> Bool {
  (if cell_in(line, :empty) is some(cell) {
    cell == [if held == 0 { '1' } else { '0' }]
  })
    and (if cell_in(line, :full) is some(cell) {
      cell == [if held == capacity { '1' } else { '0' }]
    })
    and if cell_in(line, :count) is some(cell) {
      cell.parse_digits(10) is some(count) and count == held
    }
}

// Whether these lines come at the start or just after a reset, and none of them is one.
spec fn is_stretch(lines: [Line], start: Int, end: Int) -> Bool {
  0 <= start <= end <= lines.size
    and (start == 0 or is_one(lines[start - 1], :reset))
    and every at in start..end { not is_one(lines[at], :reset) }
}

spec fn is_good_pop(line: Line) -> Bool {
  not is_one(line, :reset) and is_one(line, :pop) and not is_one(line, :underflow)
}

spec fn is_accepted(line: Line) -> Bool { is_one(line, :push) and not is_one(line, :refused) }

spec fn delivers_oldest(lines: [Line], latency: Int, start: Int, at: Int) -> Bool {
  require 0 <= start <= at < lines.size

  nth = lines[start..at].count(line => is_good_pop(line))
  push = lines[start..at].filter(line => is_accepted(line)).get(nth) else return false
  sent = cell_in(push, :push_data) else return false
  source = value_line(lines, latency, at) else return false
  cell_in(lines[source], :pop_data) is some(received)
    and is_hex(received)
    and value_of_digits(received, 16) == value_of_digits(sent, 16)
}

// The position of the first line, from a pop's own on, whose cycle is the pop's plus the latency.
spec fn value_line(lines: [Line], latency: Int, at: Int) -> Int? {
  require 0 <= at < lines.size

  due = (try cycle_of(lines[at])) + latency
  at + try lines[at..].find_where(line => cycle_of(line) is some(cycle) and cycle == due)
}

// A readable capture gets the verdict that its events would get if they were built by hand.
pub proof fn capture_agrees_with_replay(
  capacity: Size,
  text: [u8],
  mode: Mode,
  latency: Latency,
  events: [Event<Hex>],
) {
  spec design = mode.design(capacity)
  spec texts = text.line_list()
  spec lines = event_lines(texts)

  require not has_bad_header(texts), events.size == lines.size, lines.size > 0
  require reads_as(lines, latency, events)

  claim if check_capture(capacity, text, mode, latency) returns answer
      and replay(capacity, events, mode) returns verdict {
    is_verdict(answer, verdict, lines)
  }

  if check_capture(capacity, text, mode, latency) returns answer
      and replay(capacity, events, mode) returns verdict {
    prove every seen: ProofOnly<List<Event<Hex>>> {
      if answers_lines(answer, design, latency, lines, seen) { is_verdict(answer, verdict, lines) }
    } by {
      follows_verdict(answer, verdict, design, latency, lines, seen, events)
    }
  }
}

// Whether the answer is this verdict, with a mismatch's line added. Only a capture has to leave
// reset.
spec fn is_verdict(answer: Answer, verdict: Verdict<Hex>, lines: [Line]) -> Bool {
  match verdict {
    :passed(_) if are_all_resets(lines) => answer == :unreadable(none, :never_leaves_reset)
    :passed(summary) => answer == :passed(summary)
    :failed(mismatch) => answer is :failed(number, found)
      and found == mismatch
      and lines.get(mismatch.index)?.number == number
  }
}

// Given a line at a time, and asked after each, a checker gives the answer of the whole text. The
// text may be any start of a longer one.
pub fn lines_agree_with_whole(capacity: Size, text: [u8], mode: Mode, latency: Latency) -> Bool {
  claim result

  spec design = mode.design(capacity)
  var checker = CaptureChecker.new(capacity, mode, latency)
  lines = text.lines()
  for at, line in lines {
    invariant checker.texts == lines[..at]

    checker.add_line(line)
    _ = checker.answer()
  }

  by_lines = checker.answer()
  whole = check_capture(capacity, text, mode, latency)
  prove every seen: ProofOnly<List<Event<Hex>>> {
    if is_right_answer(whole, design, latency, lines, seen) { by_lines == whole }
  } by {
    one_answer_for_text(by_lines, whole, design, latency, lines, events_of(checker), seen)
  }

  by_lines == whole
}

// Naming no mode gives neither opt-out, and naming no latency gives 0.
pub fn check_by_default(capacity: Size, text: [u8]) -> (Answer, CaptureChecker) {
  spec design = Design { capacity, may_underflow: false, may_repeat_cycle: false }

  claim any events: ProofOnly<List<Event<Hex>>> {
    is_right_answer(result.0, design, 0, text.line_list(), events)
  }

  claim design_of(result.1) == design and latency_of(result.1) == 0

  (check_capture(capacity, text), CaptureChecker.new(capacity))
}
