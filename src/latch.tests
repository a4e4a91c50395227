type Bit = Int where 0 <= it < 64

// Few switches make long runs, which carry the flag a long way.
test "agrees with a flag that's updated a byte at a time" (
  switches: List<(Bit, Bool)>,
  starts_on: Bool,
) {
  turns_on = Map.of_pairs(switches)
  var on: u64 = 0, off: u64 = 0, expected: u64 = 0, flag = starts_on
  for at in 0..64 {
    bit = u64(1) << at
    if flag { expected |= bit }
    flag = turns_on.get(at) else continue
    if flag { on |= bit } else { off |= bit }
  }

  expect flags_before(on, off, starts_on) == expected
  if not switches.is_empty() { expect ends_on(on, off) == flag }
}
