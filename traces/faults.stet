// Compares one event with the model.

import ./model { Model }
import ./trace { Event, Pop, Push }
import ./verdict { Fault }

// Returns what's wrong with an event, given the model as it was before it.
pub fn find_fault<T: Key + Copy + Owned>(
  model: Model<T>,
  event: Event<T>,
  may_underflow: Bool,
) -> Fault<T>? {
  if event.reset { return none }
  flag_fault(model, event)
    else pop_fault(model, event.pop, may_underflow)
    else push_fault(model, event.push)
}

fn flag_fault<T: Key + Copy + Owned>(model: Model<T>, event: Event<T>) -> Fault<T>? {
  if event.empty is some(empty) and empty != model.is_empty() { return :wrong_empty(empty) }
  if event.full is some(full) and full != model.is_full() { return :wrong_full(full) }
  if event.count is some(count) and count != model.occupancy() { return :wrong_count(count) }
  none
}

fn pop_fault<T: Key + Copy + Owned>(
  model: Model<T>,
  pop: Pop<T>?,
  may_underflow: Bool,
) -> Fault<T>? {
  match try pop {
    :returned(value) => {
      oldest = model.oldest() else return :unflagged_underflow(value)
      if value == oldest { none } else { :wrong_value(value) }
    }
    :underflow(_) if not model.is_empty() => :false_underflow
    :underflow(_) => if may_underflow { none } else { :underflow }
  }
}

fn push_fault<T: Key + Copy + Owned>(model: Model<T>, push: Push<T>?) -> Fault<T>? {
  match try push {
    :accepted(value) => if model.is_full() { :overflow(value) } else { none }
    :refused(value) => if model.is_full() { none } else { :false_refusal(value) }
  }
}
