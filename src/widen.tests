import ./old_module { OldModule }

test "numbers that wrap in the old parser are read in full" {
  expect request(OldModule.parse("bytes=4294967295-4294967296,004294967303-,-18446744073709551614"))
    == [:between(4294967295, 4294967296), :onward(4294967303), :suffix(u64.max_value() - 1)]
}

test "a number beyond 64 bits stays beyond every file" {
  digits = each("18446744073709551616", "9".repeat(1000))
  expect request(OldModule.parse("bytes={digits}-")) == [:onward(u64.max_value())]
}

test "leading zeros don't make a number large" {
  expect request(OldModule.parse("bytes=-{"0".repeat(1000)}5")) == [:suffix(5)]
}
