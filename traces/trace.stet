// The events that a trace is made of. T is the type of the queue's values.

// A value that was offered to the queue, and what the queue did with it.
pub type Push<T> = accepted(T) | refused(T)

// The value that a pop put on the queue's output. It's an underflow if the design flagged the
// value as stale.
pub type Pop<T> = returned(T) | underflow(T)

// What the queue did at one clock edge. The flags, the push and the pop are all about the queue as
// it was just before that edge. A flag that's none wasn't captured, and isn't checked.
pub data Event<T> {
  cycle: Int,
  // Whether the queue was reset, which throws away what it held. The fields below are then ignored.
  reset: Bool = false,
  push: Push<T>? = none,
  pop: Pop<T>? = none,
  empty: Bool? = none,
  full: Bool? = none,
  count: Int? = none,
}
