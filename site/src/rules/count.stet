// The count. The district is choosing its flower, and it always comes down to a single vote.
// returns.stet shares these totals out among the villages.
import json { Json }
import ./progress { Progress }
import ./route { electorate }

// The two flowers that are standing. The ones that a player picks are in wildflower.stet.
pub table Candidate | title: Str {
  rhododendron      | "Rhododendron"
  blue_poppy        | "Blue Poppy"
}

pub Candidate is Json

pub data Totals { winner: Int, runner_up: Int }

pub fn totals(progress: Progress) -> Totals? {
  // Nothing is known until the box is at the hall, and then every ballot is counted.
  claim (result is none) == (progress.stage != :hall)
  claim if result is some(votes) { votes.winner + votes.runner_up == electorate }

  // A unanimous result would reveal how everybody voted.
  claim if result is some(votes) { 0 < votes.runner_up < votes.winner }

  if progress.stage != :hall { return none }
  Totals { winner: progress.ballots / 2 + 1, runner_up: progress.ballots / 2 }
}
