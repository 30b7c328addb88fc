// What one more line does to the claims of a checker.

part of capture

// A first problem stays the answer, so later lines can be ignored.
proof fn stays_settled(checker: CaptureChecker, line: [u8]) {
  spec before = checker.texts

  claim if checker.first_problem is some(answer) and not has_bad_header(before) {
    is_final(
      answer,
      checker.design(),
      checker.latency(),
      event_lines(before + [line]),
      checker.events(),
    )
  }

  if checker.first_problem is some(answer)
      and not has_bad_header(before)
      and header_at(before) is some(at) {
    next = line_of(before.size + 1, cells_of(before[at]), line)
    judge.stays_final(
      answer,
      checker.design(),
      checker.latency(),
      event_lines(before),
      checker.events(),
      next,
    )
  }
}

proof fn event_lines_grow(texts: [[u8]], line: [u8]) {
  claim match header_at(texts) {
    none => event_lines(texts + [line]).size == 0
      and header_at(texts + [line]) == if is_skipped(line) { none } else { some(texts.size) }
    some(at) => header_at(texts + [line]) == at
      and event_lines(texts + [line])
        == if is_skipped_under(cells_of(texts[at]), line) {
          event_lines(texts)
        } else {
          event_lines(texts) + [line_of(texts.size + 1, cells_of(texts[at]), line)]
        }
  }
}
