type Position = Int where 0 <= it < batch.size

// Few switches make long runs, which carry the flag across many blocks.
test "agrees with a flag that's updated a byte at a time" (
  switches: List<(Position, Bool)>,
  starts_on: Bool,
) {
  turns_on = Map.of_pairs(switches)
  var on = [u32(0); batch.block_count], off = [u32(0); batch.block_count]
  var expected = [u32(0); batch.block_count], flag = starts_on
  for at in 0..batch.size {
    (block, bit) = (at / 32, u32(1) << (at % 32))
    if flag { expected[block] |= bit }
    flag = turns_on.get(at) else continue
    if flag { on[block] |= bit } else { off[block] |= bit }
  }

  var latch = Latch { is_on: starts_on }
  expect latch.run(on, off) == expected
  expect latch.is_on == flag
}
