fn contents(value: Value) -> List<u8> {
  change = Change.set(1, value)
  change.with_contents((kind, bytes) => {
    expect is_valid(kind, bytes) and change.span() == record.header_size + bytes.size
    copy bytes
  })
}

fn word(value: Value) -> [u8; 8] { contents(value).load_le64(0).le_bytes() }

test "each type of value is read back" (flag: Bool, int: Int, text: Text, bytes: List<u8>) {
  expect flag_of([contents(:flag(flag))[0]]) == flag and int_of(word(:int(int))) == int
  expect contents(:text(text)) == text.bytes and contents(:bytes(bytes)) == bytes
}

// Stet has only one NaN, so a NaN's other bits are gone before it's saved.
test "a float keeps its bits" (bits: u64) {
  saved = F64.from_bits(bits)
  expect float_of(word(:float(saved))).bits() == saved.bits()
}

expect not is_valid(:flag, [2])
expect not is_valid(:int, [1, 2])
expect not is_valid(:text, [0xff])
