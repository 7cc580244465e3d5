// What's kept in the browser from one visit to the next.
import json { Json }
import ./count { Flower }
import ./progress { Progress }

pub type Journal {
  pub readonly progress: Progress = Progress(:apricot_terrace),
  pub throws: Size = 0,
  pub readonly winner: Flower? = none,
}
  // No result exists, even in storage, until the box reaches the hall.
  claim (@winner is none) == (@progress.stage != :hall)

pub Journal is Json

pub fn Journal.new() -> Journal { Journal {} }

// `lot` becomes the winner if this is the box's arrival at the hall.
pub fn Journal.record(edit self, progress: Progress, lot: Flower) {
  // A tab that has fallen behind can't save over ballots that another has gathered.
  claim @progress.ballots == max(old @progress.ballots, progress.ballots)
  claim if old @winner is not none { @winner == old @winner }

  if not @progress.is_behind(progress) { return }
  @progress = progress
  if progress.stage == :hall { @winner = lot }
}
