// The positions in the batch whose bits are set.
fn positions(mask: Mask) -> List<Int> {
  var found = List<Int>()
  for at in 0..batch.size {
    if (mask[at / 32] >> (at % 32)) & 1 == 1 { found.push(at) }
  }

  found
}

// Classifies a batch of commas, which have no class, with `text` at a position that may be just
// before the batch.
fn classes_of(text: [u8], at: Int) -> Classes {
  var window: Window = [','; batch.lookback + batch.size]
  start = batch.lookback + at
  window[start..start + text.size].copy_from(text)
  classify(window)
}

test "each class is marked, within a block or across two" {
  at = each(0, 28, 1014)
  classes = classes_of("# Aé? b.\n", at)
  expect positions(classes.letters) == [at + 2, at + 3, at + 7]
  expect positions(classes.small_letters) == [at + 7]
  expect positions(classes.gaps) == [at + 1, at + 6, at + 9]
  expect positions(classes.stops) == [at + 5, at + 8]
  expect positions(classes.newlines) == [at + 9]
  expect positions(classes.hashes) == [at]
}

test "a dash or an ellipsis may begin in the block or the batch before" {
  at = each(-2, -1, 30, 31)
  expect positions(classes_of("—", at).gaps) == [at + 2]
  expect positions(classes_of("…", at).stops) == [at + 2]
}
