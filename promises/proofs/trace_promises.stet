// Lemmas for the promises about traces.

part of trace_promises

proof fn cycles_rise<T: Copy>(design: Design, events: [Event<T>], earlier: Int, later: Int) {
  require is_correct(design, events), not design.may_repeat_cycle
  require 0 <= earlier < later < events.size

  claim events[earlier].cycle < events[later].cycle

  if earlier < later - 1 { cycles_rise(design, events, earlier, later - 1) }
}

// Of the events up to the nth, those in an earlier cycle than this one's are just those before it.
proof fn held_before_is_occupancy<T: Copy>(
  design: Design,
  events: [Event<T>],
  start: Int,
  at: Int,
  n: Int,
) {
  require is_correct(design, events), not design.may_repeat_cycle
  require is_stretch(events, start, at), at < events.size, start <= n <= events.size

  claim held_before(events[start..n], events[at].cycle) == occupancy(events[..min(n, at)])

  if n > start {
    held_before_is_occupancy(design, events, start, at, n - 1)

    // The last of them has an earlier cycle if it comes before this one, and otherwise it doesn't.
    if n - 1 < at { cycles_rise(design, events, n - 1, at) }
    if at < n - 1 { cycles_rise(design, events, at, n - 1) }
  }
}

proof fn no_event_repeats<T: Copy>(events: [Event<T>]) {
  require repeat_count(events) == 0

  claim every at, event in events { events[..at].last()?.cycle != event.cycle }

  if events.size > 0 { no_event_repeats(events[..events.size - 1]) }
}

proof fn counts_from_reset<T: Copy>(events: [Event<T>], start: Int, end: Int) {
  require is_stretch(events, start, end)

  claim pushed(events[..end]).size
    == events[start..end].count(event => event.push is some(:accepted(_)))
  claim pop_count(events[..end])
    == events[start..end].count(event => event.pop is some(:returned(_)))

  if end > start { counts_from_reset(events, start, end - 1) }
}

proof fn correct_delivers_in_order<T: Copy>(
  design: Design,
  events: [Event<T>],
  start: Int,
  end: Int,
) {
  require is_correct(design, events), is_stretch(events, start, end)

  spec so_far = events[..end]

  claim identical(events[start..end].filter_map(event => accepted_value(event)), pushed(so_far))
  claim occupancy(so_far) >= 0
  claim identical(
    events[start..end].filter_map(event => returned_value(event)),
    pushed(so_far)[..pop_count(so_far)],
  )

  if end > start { correct_delivers_in_order(design, events, start, end - 1) }
}

proof fn pushed_since_reset<T: Copy>(events: [Event<T>], reset_at: Int, end: Int) {
  require 0 <= reset_at < end <= events.size, events[reset_at].reset

  claim every value in pushed(events[..end]) {
    any since in reset_at + 1..end {
      not events[since].reset and identical(accepted_value(events[since]), some(value))
    }
  }

  if end > reset_at + 1 { pushed_since_reset(events, reset_at, end - 1) }
}

proof fn drops_add_up<T: Copy>(events: [Event<T>]) {
  claim never_popped(events) == occupancy(events) + drop_count(events)
  claim drop_count(events) == 0 or any event in events { event.reset }

  if events.size > 0 { drops_add_up(events[..events.size - 1]) }
}
