test "the cutoff comes once a file has failed and all before it are done, in any order" (
  failures: [Bool; 4],
  ranks: [u8; 4],
) {
  var watch = Watch(4, tasks.Notify.new()), is_done = [false; 4]
  for at in List.filled_by(4, at => Size(at)).sorted_by(at => ranks[at]) {
    watch.record(at, failures[at])
    is_done[at] = true
    expect watch.is_reached()
      == (failures.find(true) is some(first) and not is_done[..first + 1].has(false))
  }
}
