// Chips in the field hold these bits, so they mustn't change.
expect Mark.all.map(made => made.bits) == [0x01, 0x02, 0x03, 0x04, 0x1c, 0xe0]

fn flipped(status: SectorStatus, bit: Int) -> SectorStatus {
  SectorStatus { byte: status.byte ^ u8(1) << bit }
}

test "one flipped bit doesn't make a head look superseded, or an earlier sector look current" {
  bit = each(0..8)
  turning = SectorStatus {}.plus(:turning)
  expect not flipped(turning, bit).is_superseded()
  expect flipped(turning.plus(:followed), bit).is_followed()
  expect flipped(turning.plus(:emptied), bit).is_emptied()
}

test "one flipped bit neither passes for the start of an erase nor hides that one may have begun" {
  bit = each(0..8)
  expect not flipped(SectorStatus {}, bit).has_begun_erase()
  expect flipped(SectorStatus {}.plus(:turning), bit).may_have_begun_erase()
}

test "a torn mark is still owed though it counts, unless an erase has reached its sector" {
  torn = flipped(SectorStatus {}.plus(:emptied), each(5..8))
  expect torn.is_emptied() and torn.plus(:turning).is_owed(:emptied)
  expect not torn.is_owed(:emptied)
}
