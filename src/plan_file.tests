import ./input { refusal }
import ./plan_text
import ./samples { mill_road }
import ./source { Malformed }

const tiny_text = """
  junction J
  movement a traffic amber 3
  movement b pedestrian flashing 4
  conflict a b clearance 5 back 6
  stage s b
  plan p cycle 30
  step s clearance 7 green 23
  schedule d mon-sun
  period 00:00-24:00 p
  """

// The same junction without its checksum, worked by hand from FORMAT.md with a line for each table.
const tiny_body: List<u8> = concat([
  [0x89, 'S', 'I', 'G', 3, 1, 'J'],
  [0, 2, 1, 'a', 0, 3, 1, 'b', 1, 4],
  [0, 1, 0, 1, 5, 6],
  [0, 1, 1, 's', 0, 0, 0, 2],
  [0, 1, 1, 'p', 30],
  [0, 1, 0, 0, 7, 23],
  [0, 1, 1, 'd', 0x7f],
  [0, 1, 0, 0, 0, 0x05, 0xa0, 0],
])

fn sealed(body: [u8]) -> List<u8> { concat([body, crc.crc32(0, body).be_bytes()]) }

test "the format, worked by hand" {
  junction = plan_text.parse(tiny_text).junction
  expect encode(junction) == concat([tiny_body, [0x8b, 0x16, 0xaf, 0x7]])

  source = decode(sealed(tiny_body))
  expect source.junction == junction
  expect source.place(:step(0, 0)) == :row("steps", 1, 38)
}

// The tiny junction as revision 4, with a's minimum green and b's longest wait.
fn revision_4(min_green: u8, max_wait: u8) -> List<u8> {
  sealed(body_with_limits(4, min_green, max_wait))
}

// Revisions 4 and 5 have the same layout.
fn body_with_limits(revision: u8, min_green: u8 = 0, max_wait: u8 = 0) -> List<u8> {
  concat([
    [0x89, 'S', 'I', 'G', revision, 1, 'J'],
    [0, 2, 1, 'a', 0, 3, min_green, 0, 1, 'b', 1, 4, 0, max_wait],
    tiny_body[17..],  // The conflicts start here.
  ])
}

test "revision 4 ends each movement's row with its limits" {
  expect decode(revision_4(7, 255)).junction.movements == [
    Movement { name: "a", kind: :traffic, transition_seconds: 3, min_green: 7 },
    Movement { name: "b", kind: :pedestrian, transition_seconds: 4, max_wait: 255 },
  ]
}

test "a junction is written as revision 4 just if it has a limit" {
  bytes = each(revision_4(1, 0), revision_4(0, 1), revision_4(7, 255))
  expect encode(decode(bytes).junction) == bytes
  expect encode(decode(revision_4(0, 0)).junction) == sealed(tiny_body)
}

test "a whole junction reads back" {
  junction = plan_text.parse(mill_road).junction
  expect decode(encode(junction)).junction == junction
  expect reads_back_as(encode(junction), junction)
  expect not reads_back_as(sealed(tiny_body), junction) and not reads_back_as(tiny_body, junction)
}

test "a file with any bit flipped, or cut anywhere, is refused" {
  bytes =
    each(encode(plan_text.parse(mill_road).junction), revision_4(7, 255), with_period(5, 1320, 420))
  for at in 0..bytes.size {
    expect decode(bytes[..at]) fails Malformed { .. }
    for bit in 0..8 {
      var damaged = copy bytes
      damaged[at] ^= u8(1) << bit
      expect decode(damaged) fails Malformed { .. }
    }
  }
}

test "a bad field is traced to its row, even if the checksum is right" {
  (at, byte, message) = each(
    (4, 6, "byte 4: this program can't read revision 6"),
    (14, 0xff, "movements row 2 (byte 13): a name isn't UTF-8"),
    (15, 2, "movements row 2 (byte 13): 2 isn't a kind of movement"),
    (20, 2, "conflicts row 1 (byte 19): it refers to movement 3, which doesn't exist"),
    (20, 32, "conflicts row 1 (byte 19): it refers to movement 33, which doesn't exist"),
    (27, 0x80, "stages row 1 (byte 25): it refers to movement 32, which doesn't exist"),
    (35, 0, "plans row 1 (byte 33): a cycle can't be 0 seconds"),
    (38, 1, "steps row 1 (byte 38): it refers to plan 2, which doesn't exist"),
    (41, 0, "steps row 1 (byte 38): a green can't be 0 seconds"),
    (
      46,
      0xff,
      "schedules row 1 (byte 44): a schedule needs one or more days, from Monday to Sunday",
    ),
    (53, 0xa1, "periods row 1 (byte 49): a time is after 24:00"),
    (54, 1, "periods row 1 (byte 49): it refers to plan 2, which doesn't exist"),
  )
  var body = copy tiny_body
  body[at] = u8(byte)
  expect refusal(sealed(body)) == message
}

expect refusal(sealed(tiny_body + [0])) == "byte 55: there are extra bytes after the last table"
expect refusal(magic) == "byte 4: the file ends too soon"

const revision_2: List<u8> = concat([
  [0x89, 'S', 'I', 'G', 2, 1, 'J'],
  [0, 2, 1, 'a', 0, 1, 'b', 1],
  [0, 1, 0, 1, 5, 6],
  [0, 1, 1, 's', 0, 0, 0, 2],
  [0, 1, 1, 'p', 30],
  [0, 1, 0, 0, 7, 23],
  [0, 1, 1, 'd', 0x7f],
  [0, 1, 0, 0, 0, 0x05, 0xa0, 0],
])

// The tiny junction in revision 2 or later, with these times in its period's row.
fn with_period(revision: Int, start: Int, end: Int) -> List<u8> {
  body: List<u8> = match revision {
    2 => revision_2
    3 => tiny_body
    else => body_with_limits(u8(revision))
  }

  // The period's row ends the body. It links to the first schedule and the first plan.
  row = concat([[0], u16(start).be_bytes(), u16(end).be_bytes(), [0]])
  edited = concat([body[..body.size - row.size], row])
  if revision == 2 { edited } else { sealed(edited) }
}

test "an overnight period is one row of revision 5, with or without limits" {
  text = tiny_text.replace("00:00-24:00", "22:00-07:00")
  junction = plan_text.parse(text).junction
  expect encode(junction) == with_period(5, 1320, 420)
  expect decode(with_period(5, 1320, 420)).junction == junction

  limited = plan_text.parse(text.replace("amber 3", "amber 3 min-green 7")).junction
  expect encode(limited)[4] == 5 and decode(encode(limited)).junction == limited
}

test "a revision 5 file with no overnight period rebuilds as an older one" {
  expect encode(decode(with_period(5, 0, 1440)).junction) == sealed(tiny_body)
}

test "before revision 5, a period has to end after it starts" {
  (revision, offset) = each((2, 47), (3, 49), (4, 53))
  (start, end) = each((1320, 420), (1320, 0), (0, 0), (420, 420), (1440, 420))
  expect refusal(with_period(revision, start, end))
    == "periods row 1 (byte {offset}): a period has to end after it starts, so split one that passes 24:00"
}

test "revision 5 refuses an end of 0, equal times and a start of 24:00" {
  (start, end, message) = each(
    (1320, 0, "a period that ends at midnight has to end at 24:00"),
    (0, 0, "a period can't start and end at the same time"),
    (420, 420, "a period can't start and end at the same time"),
    (1440, 420, "a period can't start at 24:00"),
  )
  expect refusal(with_period(5, start, end)) == "periods row 1 (byte 53): {message}"
}

// Each switch is a minute and a plan.
fn revision_1(switches: [(u16, u8)]) -> List<u8> {
  var bytes = concat([
    [0x89, 'S', 'I', 'G', 1, 1, 'J'],
    [0, 2, 1, 'a', 0, 1, 'b', 1],
    [0, 1, 0, 1, 5],
    [0, 1, 1, 's', 0, 0, 0, 2],
    [0, 2, 1, 'p', 30, 1, 'q', 9],
    [0, 2, 1, 0, 0, 9, 0, 0, 7, 23],
    [0, u8(switches.size)],
  ])
  for (minute, plan) in switches { bytes.extend(concat([minute.be_bytes(), [plan]])) }
  bytes
}

test "revision 2 has a fixed amber, and no flashing" {
  expect decode(revision_2).junction
    == plan_text.parse(tiny_text.replace("flashing 4", "flashing 0")).junction
}

test "revision 1 has one clearance for both ways, and its last plan runs past midnight" {
  text = """
    junction J
    movement a traffic amber 3
    movement b pedestrian flashing 0
    conflict a b clearance 5 back 5
    stage s b
    plan p cycle 30
    step s clearance 7 green 23
    plan q cycle 9
    step s clearance 0 green 9
    schedule daily mon-sun
    period 00:00-07:00 q
    period 07:00-22:00 p
    period 22:00-24:00 q
    """
  source = decode(revision_1([(420, 0), (1320, 1)]))
  expect source.junction == plan_text.parse(text).junction
  expect source.place(:period(0)) == :row("switches", 2, 51)
}

test "revision 1 may switch at midnight, or never" {
  expect decode(revision_1([(0, 1)])).junction.periods
    == [Period { schedule: 0, start: 0, end: 1440, plan: 1 }]
  expect decode(revision_1([])).junction.periods.is_empty()
}

test "revision 1's switches have to be in order" {
  expect refusal(revision_1([(420, 0), (u16(each(419, 420, 1440)), 1)]))
    == "switches row 2 (byte 51): a switch has to be later than the one before it, and before 24:00"
}

test "an old file with any byte changed is refused, or else can be upgraded and shown" {
  bytes = each(revision_1([(420, 0), (1320, 1)]), revision_2)
  for at in 0..bytes.size {
    expect decode(bytes[..at]) fails Malformed { .. }
    for byte in 0..256 {
      var damaged = copy bytes
      damaged[at] = u8(byte)
      source = decode(damaged) catch _ { continue }
      expect decode(encode(source.junction)).junction == source.junction
      expect plan_text.parse(plan_text.format(source.junction)).junction == source.junction
    }
  }
}
