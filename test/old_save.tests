import codec

test "the saves of the scripts and benchmarks start as they always have" {
  (sum_count, start) =
    each((3942, "82ad17e9eca102e79bf7fe79660f"), (200_000, "82ad17e9eca102e79bf7fe7a400d03"))
  save = with_one_level(List.filled(sum_count, u8(0)), 1, "0123456789abcdef")
  expect codec.hex(save) == start + "00".repeat(sum_count) + "015030313233343536373839616263646566"
}
