type Short = Int where 1 <= it <= 12

test "the first boundary is the first time that every length divides" (
  lengths: [Short; 3],
  time: u8,
) {
  var expected = Int(time)
  while lengths.any(length => expected % length != 0) { expected += 1 }
  expect Boundaries(lengths.map(length => Length(length))).first_from(time) == expected
}

test "lengths that never meet again share only the channel's start" {
  boundaries = Boundaries([each(1_000_003, 31_000_000_001), 31_000_000_003, 2000])
  expect boundaries.first_from(0) == 0 and boundaries.first_from(1) is none
}
