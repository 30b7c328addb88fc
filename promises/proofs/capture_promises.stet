// Lemmas for the promises about captures. Most show that the rules allow a capture just one answer.

part of capture_promises

// Whether two traces start with this many events that differ at most in their stale values.
spec fn start_alike(a: [Event<Hex>], b: [Event<Hex>], count: Int) -> Bool {
  0 <= count <= a.size and count <= b.size and every at in 0..count { are_alike(a[at], b[at]) }
}

spec fn are_alike(a: Event<Hex>, b: Event<Hex>) -> Bool {
  a == Event { ..b, pop: a.pop }
    and (a.pop == b.pop or (a.pop is some(:underflow(_)) and b.pop is some(:underflow(_))))
}

proof fn one_event(line: Line, context: Context, a: Event<Hex>, b: Event<Hex>) {
  require shows(line, context, a), shows(line, context, b)

  claim are_alike(a, b)

  if a.push is some(:accepted(x) | :refused(x)) and b.push is some(:accepted(y) | :refused(y)) {
    hex.compares_as_number(x, y)
  }

  if a.pop is some(:returned(x)) and b.pop is some(:returned(y)) { hex.compares_as_number(x, y) }
}

spec fn tally_alike(a: [Event<Hex>], b: [Event<Hex>]) -> Bool {
  identical(pushed(a), pushed(b))
    and pop_count(a) == pop_count(b)
    and repeat_count(a) == repeat_count(b)
    and underflow_count(a) == underflow_count(b)
    and drop_count(a) == drop_count(b)
    and a.last()?.cycle == b.last()?.cycle
}

proof fn same_tallies(a: [Event<Hex>], b: [Event<Hex>], count: Int) {
  require start_alike(a, b, count)

  claim every n in 0..=count { tally_alike(a[..n], b[..n]) }

  if count > 0 { same_tallies(a, b, count - 1) }
}

proof fn same_judgments(design: Design, a: [Event<Hex>], b: [Event<Hex>], count: Int) {
  require start_alike(a, b, count)

  claim every at in 0..count {
    may_follow(design, a[..at], a[at]) == may_follow(design, b[..at], b[at])
  }

  same_tallies(a, b, count)
}

proof fn same_mismatch(mismatch: Mismatch<Hex>, design: Design, a: [Event<Hex>], b: [Event<Hex>]) {
  require is_first_mismatch(mismatch, design, a), start_alike(a, b, mismatch.index + 1)

  claim is_first_mismatch(mismatch, design, b)

  same_tallies(a, b, mismatch.index + 1)
  same_judgments(design, a, b, mismatch.index + 1)
}

proof fn one_summary(x: Summary, y: Summary, design: Design, a: [Event<Hex>], b: [Event<Hex>]) {
  require summarizes(x, design, a),
    summarizes(y, design, b),
    a.size == b.size,
    start_alike(a, b, a.size)

  claim x == y

  same_tallies(a, b, a.size)
}

proof fn problem_is_not_understood(problem: Problem, line: Line, context: Context) {
  require is_line_problem(problem, line, context)

  claim not is_understood(line, context)
}

proof fn follows_verdict(
  answer: Answer,
  verdict: Verdict<Hex>,
  design: Design,
  latency: Int,
  lines: [Line],
  seen: [Event<Hex>],
  events: [Event<Hex>],
) {
  require answers_lines(answer, design, latency, lines, seen)
  require reads_as(lines, latency, events), events.size == lines.size > 0
  require is_right_verdict(verdict, design, events)
  require every line in lines { 1 <= line.number <= Int.max_value() }

  claim is_verdict(answer, verdict, lines)

  match verdict {
    :passed(_) if are_all_resets(lines) => one_answer(
      answer,
      :unreadable(none, :never_leaves_reset),
      design,
      latency,
      lines,
      seen,
      events,
    )
    :passed(summary) => one_answer(answer, :passed(summary), design, latency, lines, seen, events)
    :failed(mismatch) => {
      so_far = events[..mismatch.index + 1]
      one_answer(
        answer,
        :failed(lines[mismatch.index].number, mismatch),
        design,
        latency,
        lines,
        seen,
        so_far,
      )
    }
  }
}

proof fn one_answer(
  x: Answer,
  y: Answer,
  design: Design,
  latency: Int,
  lines: [Line],
  a: [Event<Hex>],
  b: [Event<Hex>],
) {
  require answers_lines(x, design, latency, lines, a), answers_lines(y, design, latency, lines, b)

  claim x == y

  spec both = min(a.size, b.size)
  prove every at in 0..both { are_alike(a[at], b[at]) } by {
    one_event(lines[at], context_at(lines, latency, at), a[at], b[at])
  }

  same_judgments(design, a, b, both)

  // If x stops at a line with a problem, y can't have read that line as an event.
  if x is :unreadable(some(_), p) {
    problem_is_not_understood(p, lines[a.size], context_at(lines, latency, a.size))
  }

  // Nor can x have read past y's.
  if y is :unreadable(some(_), q) {
    problem_is_not_understood(q, lines[b.size], context_at(lines, latency, b.size))
  }

  if x is :passed(s) and y is :passed(t) { one_summary(s, t, design, a, b) }
  if x is :failed(_, m) and y is :failed(_, n) { same_mismatch(m, design, a, b) }
}

proof fn one_answer_for_text(
  x: Answer,
  y: Answer,
  design: Design,
  latency: Int,
  texts: [[u8]],
  a: [Event<Hex>],
  b: [Event<Hex>],
) {
  require is_right_answer(x, design, latency, texts, a),
    is_right_answer(y, design, latency, texts, b)

  claim x == y

  if not has_bad_header(texts) { one_answer(x, y, design, latency, event_lines(texts), a, b) }
}

// Since their last reset, the first few events have the pushes and pops that their lines show.
proof fn events_follow_cells(
  lines: [Line],
  latency: Int,
  events: [Event<Hex>],
  start: Int,
  count: Int,
) {
  require reads_as(lines, latency, events), is_stretch(lines, start, count), count <= events.size

  spec pushes = lines[start..count].filter(line => is_accepted(line))

  claim pop_count(events[..count]) == lines[start..count].count(line => is_good_pop(line))
  claim pushed(events[..count]).size == pushes.size
  claim every nth, push in pushes {
    spells(cell_in(push, :push_data), pushed(events[..count])[nth])
  }

  if count > start {
    events_follow_cells(lines, latency, events, start, count - 1)
  }
}

proof fn correct_delivers_oldest(
  design: Design,
  lines: [Line],
  latency: Int,
  events: [Event<Hex>],
  start: Int,
  at: Int,
) {
  require reads_as(lines, latency, events), is_correct(design, events)
  require is_stretch(lines, start, at), at < events.size, is_good_pop(lines[at])

  claim delivers_oldest(lines, latency, start, at)

  events_follow_cells(lines, latency, events, start, at)
}

// Cycles don't go back, so a pop is remembered for as long as any line has its cycle.
proof fn pop_is_remembered(
  design: Design,
  lines: [Line],
  latency: Int,
  events: [Event<Hex>],
  pop_at: Int,
  at: Int,
) {
  require reads_as(lines, latency, events), is_correct(design, events)
  require 0 <= pop_at < at < events.size, is_good_pop(lines[pop_at])

  claim events[pop_at].cycle < events[at].cycle
    or (events[pop_at].cycle == events[at].cycle and has_popped_in(lines[..at], events[at].cycle))

  if pop_at < at - 1 {
    pop_is_remembered(design, lines, latency, events, pop_at, at - 1)
  }
}

proof fn correct_shares_no_value(
  design: Design,
  lines: [Line],
  latency: Int,
  events: [Event<Hex>],
  earlier: Int,
  later: Int,
) {
  require reads_as(lines, latency, events), is_correct(design, events), latency >= 0
  require 0 <= earlier < later < events.size, is_good_pop(lines[earlier]), is_good_pop(lines[later])

  claim value_line(lines, latency, earlier) != value_line(lines, latency, later)

  pop_is_remembered(design, lines, latency, events, earlier, later)
}

proof fn full_line_is_not_skipped(names: [[u8]], text: [u8]) {
  require is_good_header(names), fills_columns(cells_of(text), names)

  claim not is_skipped_under(names, text)
}

proof fn is_among_event_lines(texts: [[u8]], header: Int, at: Int) {
  require 0 <= header < at < texts.size, header_at(texts) is some(found) and found == header
  require not is_skipped_under(cells_of(texts[header]), texts[at])

  claim any line in event_lines(texts) {
    line.number == at + 1 and line.cells == cells_of(texts[at])
  }

  if at < texts.size - 1 { is_among_event_lines(texts[..texts.size - 1], header, at) }
}

proof fn correct_has_true_flags(
  design: Design,
  lines: [Line],
  latency: Int,
  events: [Event<Hex>],
  start: Int,
  at: Int,
) {
  require reads_as(lines, latency, events), is_correct(design, events)
  require start <= at < events.size, is_stretch(lines, start, at + 1)
  require at == 0 or cycle_of(lines[at - 1]) != cycle_of(lines[at])

  claim has_true_flags(lines[at], design.capacity, held_after(lines[start..at]))

  events_follow_cells(lines, latency, events, start, at)
}
