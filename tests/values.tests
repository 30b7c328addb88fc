// Replays the kinds of wide value that README.md offers.

import fifoscore { Event, Mismatch, Model, Summary, replay }

data Beat { address: u32, payload: [u64; 8], is_last: Bool }

// Checks that two values pass if they leave in order, and are told apart if they're swapped.
fn expect_told_apart<T: Key + Copy + Owned>(first: T, second: T) {
  var model = Model<T>.new(2)
  pushes = [model.drive(push: first), model.drive(push: second)]
  pops = [model.drive(pop: true), model.drive(pop: true)]
  expect replay(2, pushes[..] + pops[..]) == :passed(Summary { events: 4, peak: 2, peak_cycle: 1 })

  early = Event<T> { cycle: 2, pop: :returned(second) }
  expect replay(2, pushes[..] + [early]) == :failed(Mismatch {
    index: 2,
    cycle: 2,
    fault: :wrong_value(second),
    contents: [first, second],
  })
}

test "one wrong bit in any word of an array is caught" {
  good: [u64; 8] = [0x0123_4567_89ab_cdef; 8]
  var bad = copy good
  bad[each(0..8)] ^= u64(1) << each(0, 31, 32, 63)
  expect_told_apart(good, bad)
}

test "a difference in any field of a record is caught" {
  good = Beat { address: 4, payload: [7; 8], is_last: false }
  expect_told_apart(good, Beat { ..good, address: 5 })
  expect_told_apart(good, Beat { ..good, payload: [7, 7, 7, 7, 7, 7, 7, 6] })
  expect_told_apart(good, Beat { ..good, is_last: true })
}

test "one wrong byte in an array of bytes is caught" {
  good: [u8; 16] = [0xff; 16]
  var bad = copy good
  bad[each(0..16)] = 0x7f
  expect_told_apart(good, bad)
}

test "lists of bytes are told apart by their bytes and their sizes" {
  expect_told_apart<List<u8>>([1, 2], [1, 3])
  expect_told_apart<List<u8>>([1, 2], [1, 2, 0])
  expect_told_apart<List<u8>>([0], [])
}

test "a verdict prints a record and its array in full" {
  beat = Beat { address: 4, payload: [1, 2, 3, 4, 5, 6, 7, 8], is_last: true }
  events: List<Event<Beat>> = [Event { cycle: 3, push: :accepted(beat) }]
  expect "{replay(0, events)}"
    == "FAILED: cycle 3 (event 0): a full queue accepted Beat \{ address: 4, payload: [1, 2, 3, 4, 5, 6, 7, 8], is_last: true }; the model held []"
}

data Packet { bytes: List<u8> }

test "a verdict prints bytes that are in a record" {
  events: List<Event<Packet>> = [Event { cycle: 3, push: :accepted(Packet { bytes: [0, 255] }) }]
  expect "{replay(0, events)}"
    == "FAILED: cycle 3 (event 0): a full queue accepted Packet \{ bytes: [0, 255] }; the model held []"
}
