// Replays the push and pop trace of a bounded queue against a plain model of it.

pub module

must be proved
must only panic explicitly

import ./model
import ./trace

pub type Event<T> = trace.Event<T>
pub type Push<T> = trace.Push<T>
pub type Pop<T> = trace.Pop<T>
pub type Model<T: Key + Copy + Owned> = model.Model<T>
