import ./plain

// The positions in the batch whose bits are set.
fn positions(mask: Mask) -> List<Int> {
  var found = List<Int>()
  for at in 0..batch.size {
    if (mask[batch.item_at(at)] >> (at % batch.block_size)) & 1 == 1 { found.push(at) }
  }

  found
}

// Classifies the second of two batches of commas, which have no class, with `text` at a position
// that may be just before that batch.
fn classes_of(text: [u8], at: Int) -> Classes {
  var batches = List<u8>.filled(2 * batch.size, ','), classifier = Classifier()
  start = batch.size + at
  batches[start..start + text.size].copy_from(text)
  for bytes in batches.chunks(batch.size) { _ = classifier.classify(bytes) }
  classifier.classes
}

test "each class is marked, within a block or across two" {
  at = each(0, 60, batch.size - 11)
  classes = classes_of("# Aé? b.\n#", at)
  expect positions(classes.letters) == [at + 2, at + 3, at + 7]
  expect positions(classes.small) == [at + 7]
  expect positions(classes.gaps) == [at + 1, at + 6, at + 9]
  expect positions(classes.stops) == [at + 5, at + 8]
  expect positions(classes.newlines) == [at + 9]
  expect positions(classes.openers) == [at + 10]
}

test "a dash or an ellipsis may begin in the block or the batch before" {
  at = each(-2, -1, 62, 63)
  expect positions(classes_of("—", at).gaps) == [at + 2]
  expect positions(classes_of("…", at).stops) == [at + 2]
  expect positions(classes_of("…", at).gaps) == [at + 2]
  expect positions(classes_of("...", at + 1).gaps) == [at + 2, at + 3]
}

test "every byte gets the plain counter's class, after each prefix that matters" {
  (two_back, one_back) = each(
    (u8('a'), u8('-')),
    ('a', '.'),
    (0x20, 0xc2),
    (0xe2, 0x80),
    (0xe2, 0x81),
    (0x20, 0xef),
    (0xef, 0xbb),
    (0xef, 0xbc),
  )
  var text = List<u8>()
  for byte in 0..256 { text.extend([u8(','), two_back, one_back, u8(byte)]) }
  classes = classes_of(text, 0)
  for byte in 0..256 {
    at = 4 * byte + 3
    marked = [classes.letters, classes.gaps, classes.stops].map(
      mask => (mask[batch.item_at(at)] >> (at % batch.block_size)) & 1 == 1
    )
    expect marked == [
      plain.is_letter(two_back, one_back, u8(byte)),
      plain.ends_gap(two_back, one_back, u8(byte)),
      plain.ends_stop(two_back, one_back, u8(byte)),
    ]
  }
}
