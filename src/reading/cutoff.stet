// Says when the cores can give up on the files that are left. That's once a file has failed and all
// those before it have been tried, since no later one can then be the first to fail.
import tasks

pub locked port Cutoff = Watch { record, is_reached }

type Stage = waiting | passed | failed

pub type Watch { stages: List<Stage>, first_unpassed: Size = 0, reached: tasks.Notify }

// It wakes `reached` at the cutoff.
pub fn Watch.new(file_count: Size, reached: tasks.Notify) -> Watch {
  Watch { stages: List.filled(file_count, Stage.waiting), reached }
}

pub fn Watch.record(edit self, at: Size, has_failed: Bool) {
  @stages[at] = if has_failed { :failed } else { :passed }
  while @stages.get(@first_unpassed) is some(:passed) { @first_unpassed += 1 }
  if @is_reached() { @reached.wake_all() }
}

pub fn Watch.is_reached(self) -> Bool { @stages.get(@first_unpassed) is some(:failed) }
