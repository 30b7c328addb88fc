// The plain model of a bounded queue.

import ./trace { Event }

// A queue that behaves. Drive it to get a trace that's known to be good.
pub type Model<T: Key + Copy + Owned> {
  pub readonly capacity: Size,
  // The number that the next event will have.
  pub readonly cycle: Int = 0,
  values: Deque<T>,
}
  claim 0 <= @values.size <= @capacity

pub fn Model.new(capacity: Size) -> Model<T> {
  claim result.capacity == capacity and result.cycle == 0 and result.occupancy() == 0

  Model { capacity, values: Deque() }
}

pub fn Model.occupancy(self) -> Size {
  claim result == @contents().size and 0 <= result <= @capacity

  @values.size
}

pub fn Model.is_empty(self) -> Bool {
  claim result == (@contents().size == 0)

  @values.is_empty()
}

pub fn Model.is_full(self) -> Bool {
  claim result == (@contents().size == @capacity)

  @values.size == @capacity
}

// Returns a copy of the values in the queue, oldest first.
pub fn Model.contents(self) -> List<T> {
  claim result.size == @values.size and every at, value in result { value == @values[at] }

  @values.into_list()
}

pub fn Model.oldest(self) -> read T? {
  claim result == @contents().first()

  @values.first()
}

// Runs one clock edge, and returns what a monitor would have captured. A push on a full queue is
// refused. A pop on an empty one is held back, so the event has no pop.
pub fn Model.drive(edit self, take push: T? = none, pop: Bool = false) -> Event<T> {
  spec before = (old self).contents()
  spec has_room = before.size < old @capacity

  claim never panics except [out_of_cycles]
  claim @capacity == old @capacity and result.cycle == old @cycle and @cycle == old @cycle + 1
  claim result.empty == (before.size == 0) and result.full == not has_room
  claim result.count == before.size
  claim @occupancy() <= (old self).occupancy() + 1
  claim if pop and before.size > 0 {
    result.pop == :returned(before[0])
  } else {
    result.pop is none
  }

  claim if old push is some(value) {
    if has_room { result.push == :accepted(value) } else { result.push == :refused(value) }
  } else {
    result.push is none
  }

  spec kept = if result.pop is none { before } else { before[1..] }
  claim @contents() == if result.push is some(:accepted(value)) { kept + [value] } else { kept }

  was_full = @is_full()
  var event = Event<T> { cycle: @cycle, empty: @is_empty(), full: was_full, count: @occupancy() }
  if pop and @values.pop_front() is some(value) { event.pop = :returned(value) }
  if push is some(value) {
    event.push = if was_full { :refused(value) } else { :accepted(value) }
    if not was_full { @values.push_back(value) }
  }

  @cycle = @cycle.checked_add(1) else out_of_cycles()
  event
}

// Runs one clock edge in reset, which throws away every value.
internal fn Model.reset(edit self) {
  claim never panics except [out_of_cycles]
  claim @capacity == old @capacity and @cycle == old @cycle + 1 and @occupancy() == 0

  @values.clear()
  @cycle = @cycle.checked_add(1) else out_of_cycles()
}

// At a billion events a second, it would take 292 years to get here.
pub fn out_of_cycles() -> never { panic("a trace can't have more than 2^63 - 1 events") }
