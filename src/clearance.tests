import ./plan_text

fn green(letter: u8) -> BitSet {
  BitSet {
    bits: match letter {
      'a' => 1
      'b' => 2
      '*' => 3
      else => 0
    },
  }
}

// Each letter is a second, and the first is the one before the cycle. b has to wait 3 s after a.
fn early_in(letters: Str, rest: Seconds = full_rest) -> List<EarlyStart> {
  greens = letters.bytes.map(letter => green(letter))
  early_starts(greens[1..], greens[0], rest, Clearance { leaving: 0, entering: 1, seconds: 3 })
}

test "exactly the clearance is enough, and a second less isn't" {
  expect early_in(".aa...bb").is_empty()
  expect early_in(".aa..bb") == [EarlyStart { second: 4, gap: 2 }]
}

test "the rest before the cycle counts" {
  expect early_in("..b", rest: 2).is_empty()
  expect early_in("..b", rest: 1) == [EarlyStart { second: 1, gap: 2 }]
}

test "each start is reported once, in the cycle where it happens" {
  expect early_in(".abbb") == [EarlyStart { second: 1, gap: 0 }]
  expect early_in(".ab.b").size == 2
  expect early_in("bbb", rest: 1).is_empty()
  expect early_in(".a**").is_empty()
}

test "a rest carries through a short plan that never serves the movement" {
  text = """
    junction test
    movement a traffic amber 0
    stage go a
    stage wait
    plan last cycle 2
    step wait clearance 0 green 2
    plan middle cycle 3
    step wait clearance 0 green 3
    plan first cycle 9
    step go clearance 0 green 5
    step wait clearance 3 green 1
    plan unused cycle 1
    step wait clearance 0 green 1
    """
  cycles = [(0, 0), (1, 1), (2, 2), (3, 3), (1, 0), (2, 1)].map(((previous, plan)) => Cycle {
    previous,
    plan,
  })

  rests = least_rests(plan_text.parse(text).junction, cycles, 0)
  expect rests.map(rest => rest.seconds) == [9, 7, 4, 255]
  expect rests[0].plan == 2
}
