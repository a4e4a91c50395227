// Finds where one class of byte gives way to another, by a flag, such as "after a gap", that one
// class turns on and the other turns off. Other bytes leave it alone, and no byte may be in both.

// The flag after byte k, given the flag before each byte.
spec fn flag_after(before: u64, on: u64, off: u64, k: Int) -> Bool {
  has_bit(on, k) or (has_bit(before, k) and not has_bit(off, k))
}

// Returns the flag before each byte of one block. In the sum of `on` and `~off`, a carry starts at
// each `on` bit and runs up to the next `off` bit, so the carries are the flags.
pub inline fn flags_before(on: u64, off: u64, first: Bool) -> u64 {
  claim if (on & off) == 0 {
    has_bit(result, 0) == first
      and every k in 0..63 { has_bit(result, k + 1) == flag_after(result, on, off, k) }
  } by bits

  claim if (on & off) == 0 {
    flag_after(result, on, off, 63) == (ends_on(on, off) or (on == off and first))
  } by bits

  (on +% ~off +% u64(first)) ^ on ^ ~off
}

// Whether a block leaves the flag on, if it has a bit of either kind. The last such bit decides,
// and its mask is the larger number. So no block has to wait for the sum in the one before it.
pub inline fn ends_on(on: u64, off: u64) -> Bool { on > off }

// The flag before byte k of a block, or at its end if k is 64.
pub spec fn flag_at(on: u64, off: u64, first: Bool, k: Int) -> Bool {
  if k < 64 {
    has_bit(flags_before(on, off, first), k)
  } else {
    ends_on(on, off) or (on == off and first)
  }
}

pub proof fn a_flag_steps(on: u64, off: u64, first: Bool, k: Int) {
  require (on & off) == 0, 0 <= k < 64
  claim flag_at(on, off, first, k + 1)
    == (has_bit(on, k) or (flag_at(on, off, first, k) and not has_bit(off, k)))
}
