// Keeps track of the files that the cores are reading side by side, so that a failure can wait for
// its turn.
import tasks

// A long file is put off until the cores can share it.
pub type Stage = unfinished | finished | put_off

pub locked port Turns = Stages { record, is_turn_of, put_off_before_turn }

// It's the turn of the first file that's unfinished.
pub type Stages { stages: List<Stage>, turn: Size = 0, next_turn: tasks.Notify }

pub fn Stages.new(count: Size, next_turn: tasks.Notify) -> Stages {
  Stages { stages: List.filled(count, Stage.unfinished), next_turn }
}

pub fn Stages.record(edit self, at: Size, stage: Stage) {
  @stages[at] = stage
  if at != @turn { return }
  while @stages.get(@turn) is some(:finished | :put_off) { @turn += 1 }
  @next_turn.wake_all()
}

pub fn Stages.is_turn_of(self, at: Size) -> Bool { @turn == at }

pub fn Stages.put_off_before_turn(self) -> List<Size> {
  List.filled_by(@turn, at => Size(at)).filter(at => @stages[at] is :put_off)
}
