// The fast counter works on a batch of blocks at a time, and describes it by masks.

pub const block_size = 64
pub const block_count = 64
pub const size = block_size * block_count

pub type Position = Int where 0 <= it <= size

// One bit for each byte of a batch, in an item for each block. A loop over the items compiles to
// vector instructions, which handle eight blocks at once with AVX-512, and four with AVX2.
//
// The item before `first` holds the last block of the batch before, so that every block can look
// back. The others before it only keep the vectors aligned.
pub type Mask = [u64; end]
pub type Item = Int where first <= it < end
pub const first = 8
pub const end = first + block_count

pub const blank: Mask = [0; end]

// The bytes from `start` up to `stop` are in the items from `item_at(start)` up to
// `item_after(stop)`.
pub inline fn item_at(start: Position) -> Int { first + start / block_size }
pub inline fn item_after(stop: Position) -> Int { first + (stop + block_size - 1) / block_size }

pub inline fn start_of(item: Item) -> Int { (item - first) * block_size }

// Readies a mask for the next batch.
pub inline fn keep_last_block(edit mask: Mask) { mask[first - 1] = mask[end - 1] }

// For each byte of a block, the bit of the byte that's `distance` places before it.
pub inline fn bits_behind(mask: Mask, item: Item, distance: Int) -> u64 {
  require 0 < distance < block_size
  claim every k in 0..64 {
    has_bit(result, k)
      == if k >= distance {
        has_bit(mask[item], k - distance)
      } else {
        has_bit(mask[item - 1], 64 + k - distance)
      }
  }

  (mask[item] <<% distance) | (mask[item - 1] >> (block_size - distance))
}

// The bits of a block that stand for the bytes from `start` up to `stop`.
pub inline fn bits_between(start: Position, stop: Position, item: Item) -> u64 {
  claim every k in 0..block_size { has_bit(result, k) == (start <= start_of(item) + k < stop) }

  bits_from(start - start_of(item)) & ~bits_from(stop - start_of(item))
}

inline fn bits_from(bit: Int) -> u64 {
  claim every k in 0..block_size { has_bit(result, k) == (k >= bit) }

  if bit >= block_size { 0 } else { u64.max_value() <<% max(bit, 0) }
}

// AVX2 has no instruction for this, and `count_ones` would keep its caller's whole loop out of
// vectors there. So it adds up neighboring bits, then pairs of bits, and so on.
pub inline fn count_bits(bits: u64) -> u64 {
  claim result == u64(bits.count_ones()) by bits
  claim never panics
  claim terminates

  if has_avx512() { return u64(bits.count_ones()) }

  by_2 = bits -% ((bits >> 1) & 0x5555_5555_5555_5555)
  by_4 = (by_2 & 0x3333_3333_3333_3333) +% ((by_2 >> 2) & 0x3333_3333_3333_3333)
  by_8 = (by_4 +% (by_4 >> 4)) & 0x0f0f_0f0f_0f0f_0f0f
  by_16 = by_8 +% (by_8 >> 8)
  by_32 = by_16 +% (by_16 >> 16)
  (by_32 +% (by_32 >> 32)) & 0x7f
}

pub spec fn ones(bits: u64) -> Int {
  opaque

  claim 0 <= result <= 64

  bits.count_ones()
}

pub spec fn low_bits(bits: u64, k: Int) -> u64 {
  opaque

  require 0 <= k <= 64
  claim if k == 64 { result == bits }
  claim if k == 0 { ones(result) == 0 }

  if k == 64 { bits } else { bits & ~(u64.max_value() <<% k) }
}

pub proof fn one_more_bit(bits: u64, k: Int) {
  require 0 <= k < 64
  claim ones(low_bits(bits, k + 1)) == ones(low_bits(bits, k)) + Int(has_bit(bits, k)) by bits
}
