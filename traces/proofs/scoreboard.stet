// How the terms of trace_rules.stet carry over from a trace to that trace with one more event.

part of scoreboard

proof fn stays_correct<T: Copy>(design: Design, before: [Event<T>], event: Event<T>) {
  require is_correct(design, before), may_follow(design, before, event)

  claim is_correct(design, before + [event])
}

proof fn contents_follow<T: Copy>(
  design: Design,
  before: [Event<T>],
  event: Event<T>,
  held: [T],
  next: [T],
) {
  spec kept = if event.pop is some(:returned(_)) { held[1..] } else { held }

  require leaves(before, held), may_follow(design, before, event)
  require if event.reset {
    next.size == 0
  } else {
    identical(next, if event.push is some(:accepted(value)) { kept + [value] } else { kept })
  }

  claim leaves(before + [event], next)
}

proof fn peak_follows<T: Copy>(
  before: [Event<T>],
  event: Event<T>,
  so_far: Summary,
  next: Summary,
) {
  spec events = before + [event]

  require peaks_at(before, so_far.peak), is_peak_cycle(before, so_far.peak, so_far.peak_cycle)
  require next.peak == max(so_far.peak, occupancy(events))
  require next.peak_cycle
    == if next.peak > so_far.peak { some(event.cycle) } else { so_far.peak_cycle }

  claim peaks_at(events, next.peak)
  claim is_peak_cycle(events, next.peak, next.peak_cycle)
}
