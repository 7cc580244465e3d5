// What's kept in the browser from one visit to the next.
import json { Json }
import ./progress { Progress }

pub data Journal { progress: Progress = Progress(:apricot_terrace), throws: Size = 0 }
pub Journal is Json

pub fn Journal.record(edit self, progress: Progress) {
  // A tab that has fallen behind can't save over ballots that another has gathered.
  claim @progress.ballots == max(old @progress.ballots, progress.ballots)

  if @progress.is_behind(progress) { @progress = progress }
}
