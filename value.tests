fn reads_back(value: Value) -> Bool {
  change = Change.set(1, value)
  change.with_contents((kind, bytes) => {
    decode(kind, bytes) == value and change.span() == record.header_size + bytes.size
  })
}

test "each type of value is read back" (flag: Bool, int: Int, text: Text, bytes: List<u8>) {
  expect reads_back(:flag(flag)) and reads_back(:int(int))
  expect reads_back(:text(text)) and reads_back(:bytes(bytes))
}

// Stet has only one NaN, so a NaN's other bits are gone before it's saved.
test "a float keeps its bits" (bits: u64) {
  saved = F64.from_bits(bits)
  Change.set(1, :float(saved)).with_contents((kind, bytes) => {
    expect decode(kind, bytes) is some(:float(float)) and float.bits() == saved.bits()
  })
}

expect decode(:flag, [2]) is none
expect decode(:int, [1, 2]) is none
expect decode(:text, [0xff]) is none
