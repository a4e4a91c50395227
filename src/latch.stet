// Finds where one class of byte gives way to another, however far apart the two are.
import masks
import ./batch { Mask, mask_by }

// A flag, such as "in a word", that one class of byte turns on and another turns off. Other bytes
// leave it alone. It lasts from one batch to the next.
pub type Latch { pub readonly is_on: Bool }

pub fn Latch.off() -> Latch { Latch { is_on: false } }

// The flag after byte k, given the flag before each byte.
spec fn flag_after(before: u32, on: u32, off: u32, k: Int) -> Bool {
  has_bit(on, k) or (has_bit(before, k) and not has_bit(off, k))
}

// Returns the flag before each byte of one block. In the sum of `on` and `~off`, a carry starts at
// each `on` bit and runs up to the next `off` bit, so the carries are the flags.
inline fn flags_before(on: u32, off: u32, first: u32) -> u32 {
  claim if (on & off) == 0 and first <= 1 {
    has_bit(result, 0) == (first == 1)
      and every k in 0..31 { has_bit(result, k + 1) == flag_after(result, on, off, k) }
  } by bits

  // The last bit of either kind decides the flag after the block, and its mask is the larger
  // number.
  claim if (on & off) == 0 and first <= 1 {
    flag_after(result, on, off, 31) == (on > off or (on == off and first == 1))
  } by bits

  (on +% ~off +% first) ^ on ^ ~off
}

// Runs through a batch, and returns the flag as it was before each byte. No byte may be in both
// `on` and `off`.
pub inline fn Latch.run(edit self, on: Mask, off: Mask) -> Mask {
  // A whole block turns the flag on, turns it off or leaves it alone, just as a byte does. So the
  // same sum gives the flag before each block, and no block has to wait for the one before it.
  blocks_on = masks.bitmask_x32(block => on[block] > off[block])
  blocks_off = masks.bitmask_x32(block => off[block] > on[block])
  firsts = flags_before(blocks_on, blocks_off, u32(@is_on))
  if blocks_on != blocks_off { @is_on = blocks_on > blocks_off }

  mask_by(block => flags_before(on[block], off[block], (firsts >> block) & 1))
}
