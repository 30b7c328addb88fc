// Checks some traces of a queue that holds two bytes.

import fifoscore { Event, Model, Scoreboard, replay, tolerate_underflow }

// This design skips its oldest value when it's written and read at the same edge.
const lossy: List<Event<u8>> = [
  Event { cycle: 10, push: :accepted(7), empty: true, full: false },
  Event { cycle: 11, push: :accepted(8), empty: false, full: false },
  Event { cycle: 12, push: :refused(9), empty: false, full: true },
  Event { cycle: 15, pop: :returned(7), empty: false, full: true },
  Event { cycle: 16, push: :accepted(9), pop: :returned(9), empty: false, full: false },
]

// This one is read once too often. It flags that, and repeats its last value.
const overread: List<Event<u8>> = [
  Event { cycle: 10, push: :accepted(7) },
  Event { cycle: 11, pop: :returned(7) },
  Event { cycle: 12, pop: :underflow(7) },
]

fn main() {
  Console.print("lossy: {replay(2, lossy)}")
  Console.print("overread: {replay(2, overread)}")
  Console.print("overread, tolerated: {replay(2, overread, tolerate_underflow())}")

  // A long trace needn't be kept. Here the model stands in for a simulator.
  var design = Model<u8>.new(2), board = Scoreboard<u8>.new(2)
  for n in 0..1000 {
    board.observe(design.drive(push: u8.wrap(n), pop: n % 3 == 0))
  }

  Console.print("driven: {board.verdict()}")
}
