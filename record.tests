// Chips in the field hold these bytes, so they mustn't change.
test "a header has the documented layout" {
  header = Header { status: :applied, key: 0x1234, kind: :text, size: 0x567, checksum: 0x89ab }
  expect header.encode().le_bytes() == [0xe0, 0x34, 0x12, 0x67, 0x45, 0xe2, 0x84, 0x15]
}

test "a range removal's header has the documented layout" {
  header = Header {
    status: :applied,
    key: 0x1234,
    kind: :range_removal(0x5678),
    size: 0,
    checksum: checksum([]),
  }

  expect header.encode().le_bytes() == [0xe0, 0x34, 0x12, 0xd2, 0x60, 0xbc, 0x76, 0x7a]
}

expect checksum("123456789") == 0x6f91
expect Header.decode(~u64(0)) is none
expect Header.decode(0xe0) is none

test "a header is read back" (header: Header) { expect Header.decode(header.encode()) == header }
