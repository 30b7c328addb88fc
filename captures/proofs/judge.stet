// How a judge stands for the event lines that it has been given.

part of judge

// Whether the judge is up to date with its lines, and none of them has settled the answer.
pub spec fn Judge.is_unsettled(self) -> Bool {
  is_consistent(self, @lines.size) and (@backlog.rows.size == 0 or @backlog.rows[0].awaits_value)
}

// Whether this is the answer for these lines, and no later line can change it.
pub spec fn is_final(
  answer: Answer,
  design: Design,
  latency: Int,
  lines: [Line],
  events: [Event<Hex>],
) -> Bool {
  answers_lines(answer, design, latency, lines, events)
    and are_complete(lines, latency, events.size)
    and match answer {
      :failed(_, _) => true
      :unreadable(some(_), _) => is_complete(lines, latency, events.size)
      else => false
    }
}

// A row that awaits its value may only have been offered the first few lines.
spec fn is_consistent(judge: Judge, offered: Int) -> Bool {
  lines = judge.lines
  rows = judge.backlog.rows.items()
  events = judge.events()
  kept = events.size + rows.size
  in_order = if judge.is_closed { rows.size - 1 } else { rows.size }

  is_correct(judge.design(), events)
    and reads_as(lines, judge.latency(), events)
    and are_complete(lines, judge.latency(), events.size)
    and kept <= lines.size
    and (every at, row in rows {
      tracks(row, lines, judge.latency(), events.size + at, offered)
    })
    and (every later in 0..in_order {
      every earlier in 0..later { rows[earlier].event.cycle <= rows[later].event.cycle }
    })
    and if judge.is_closed {
      rows.size > 0 and kept > 1 and is_refused(judge.design(), lines[kept - 2], lines[kept - 1])
    } else {
      kept == lines.size and match judge.cycle.number {
        none => lines.size == 0
        some(cycle) => lines.size > 0
          and cycle_of(lines[lines.size - 1]) is some(shown)
          and shown == cycle
          and judge.cycle.has_good_pop == has_popped_in(lines, cycle)
      }
    }
}

spec fn is_refused(design: Design, before: Line, line: Line) -> Bool {
  cycle_of(before) is some(last)
    and cycle_of(line) is some(cycle)
    and (cycle < last or (cycle == last and not design.may_repeat_cycle))
}

spec fn tracks(row: Row, lines: [Line], latency: Int, at: Int, offered: Int) -> Bool {
  0 <= at < lines.size
    and offered <= lines.size
    and row.source == lines[at]
    and row.context.is_value_taken == is_value_taken(lines, latency, at)
    and row.context.is_repeat == repeats_cycle(lines, at)
    and if row.awaits_value {
      every later in at..offered { not ends_wait(lines[later], row.event.cycle + latency) }
    } else {
      is_complete(lines, latency, at) and row.context == context_at(lines, latency, at)
    }
}

// Whether a line needs nothing from any that are yet to come.
spec fn is_complete(lines: [Line], latency: Int, at: Int) -> Bool {
  line = lines.get(at) else return false
  cycle = cycle_of(line) else return true
  not needs_value(line)
    or is_value_taken(lines, latency, at)
    or any later in at..lines.size { ends_wait(lines[later], cycle + latency) }
}

spec fn are_complete(lines: [Line], latency: Int, count: Int) -> Bool {
  every at in 0..count { is_complete(lines, latency, at) }
}

proof fn stays_read(lines: [Line], latency: Int, events: [Event<Hex>], next: Line) {
  require reads_as(lines, latency, events), are_complete(lines, latency, events.size)

  claim reads_as(lines + [next], latency, events)
  claim are_complete(lines + [next], latency, events.size)
}

proof fn all_stay_tracked(before: [Row], after: [Row], lines: [Line], latency: Int, first: Int) {
  require after.size == before.size, lines.size > 0, latency >= 0
  require every at, row in before {
    tracks(row, lines, latency, first + at, lines.size - 1)
      and was_offered(row, after[at], lines[lines.size - 1], latency)
  }

  claim every at, row in after {
    tracks(row, lines, latency, first + at, lines.size)
      and row.event.cycle == before[at].event.cycle
  }
}

pub proof fn stays_final(
  answer: Answer,
  design: Design,
  latency: Int,
  lines: [Line],
  events: [Event<Hex>],
  next: Line,
) {
  require is_final(answer, design, latency, lines, events)

  claim is_final(answer, design, latency, lines + [next], events)
}
