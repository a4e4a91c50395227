// The fast counter works on a batch of blocks at a time, and describes it by masks.
import masks

pub const block_size = 32
pub const block_count = 32
pub const size = block_size * block_count

// A batch, after the two bytes that came before it. Those complete any dash or other mark that
// straddles two batches.
pub type Window = [u8; lookback + size]
pub const lookback = 2

// One bit for each byte of a batch. Bit k of item i stands for byte k of block i. A loop over the
// items compiles to vector instructions, which handle eight blocks at once with AVX2.
pub type Mask = [u32; block_count]

pub type Block = Int where 0 <= it < block_count

pub inline fn mask_by(bits_of: fn(Block) -> u32) -> Mask {
  var mask = [u32(0); block_count]
  for block in 0..block_count { mask[block] = bits_of(block) }
  mask
}

// Tests all of a block's bytes at once. `test` is given each byte, after the two before it.
pub inline fn bits_where(window: Window, block: Block, test: fn(u8, u8, u8) -> Bool) -> u32 {
  at = block * block_size
  masks.bitmask_x32(k => test(window[at + k], window[at + k + 1], window[at + k + 2]))
}

pub inline fn is_empty(mask: Mask) -> Bool {
  var bits: u32 = 0
  for block in 0..block_count { bits |= mask[block] }
  bits == 0
}

pub inline fn count_bits(mask: Mask) -> Int {
  // The lanes add up in u32s, as wider ones would take twice the instructions.
  var total: u32 = 0
  for block in 0..block_count { total += u32(mask[block].count_ones()) }
  total
}
