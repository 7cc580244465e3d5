// The count, village by village. Nobody's choice is ever recorded, so the figures are made to suit
// the winner. They follow from nothing else, and so need no saving.
import ./count { Candidate }
import ./progress { Progress }
import ./route { Stage }

// The villages whose ballots are counted together, and how they voted.
pub data Return { villages: List<Stage>, rhododendron: Int, blue_poppy: Int }

pub fn Return.ballots(self) -> Int { @villages.sum(village => village.voters) }

pub fn Return.votes_for(self, candidate: Candidate) -> Int {
  match candidate {
    :rhododendron => @rhododendron
    :blue_poppy => @blue_poppy
  }
}

// It's none for a tie.
pub fn Return.leader(self) -> Candidate? {
  claim (result == :rhododendron) == (@rhododendron > @blue_poppy)
  claim (result == :blue_poppy) == (@blue_poppy > @rhododendron)

  if @rhododendron == @blue_poppy { return none }
  if @rhododendron > @blue_poppy { :rhododendron } else { :blue_poppy }
}

pub fn by_village(winner: Candidate) -> List<Return> {
  // Each village is counted once, in the order of the journey, and no crossing is.
  claim result.flat_map(line => line.villages) == Stage.all.filter(stage => stage.voters > 0)

  // Each of its ballots is a vote for one flower.
  claim every line in result { line.rhododendron + line.blue_poppy == line.ballots() }

  // The winner is carried by one vote.
  claim result.sum(line => line.rhododendron) == (if winner == :rhododendron { 25 } else { 24 })
  claim result.sum(line => line.blue_poppy) == (if winner == :blue_poppy { 25 } else { 24 })

  // No ballot is revealed. Any voter could have chosen either flower, whichever line they're on.
  claim every line in result { line.rhododendron > 0 and line.blue_poppy > 0 }

  // A line is shared only by a lone voter, who couldn't have one to herself, and one other village.
  claim every line in result {
    line.villages.size == 1 + line.villages.count(village => village.voters == 1)
  }

  // It's a contest.
  claim every candidate: Candidate {
    result.count(line => line.villages.size == 1 and line.leader() == candidate) >= 2
  }

  [
    split([:apricot_terrace], winner, 2, 1),
    split([:millstone], winner, 1, 4),
    split([:weavers_shelf], winner, 3, 3),
    split([:honey_cliff], winner, 5, 2),
    split([:swallows_eave], winner, 3, 5),
    split([:saltgate], winner, 4, 5),
    split([:last_barley, :house_beyond], winner, 7, 4),
  ]
}

fn split(take villages: List<Stage>, winner: Candidate, for_winner: Int, against: Int) -> Return {
  match winner {
    :rhododendron => Return { villages, rhododendron: for_winner, blue_poppy: against }
    :blue_poppy => Return { villages, rhododendron: against, blue_poppy: for_winner }
  }
}

pub fn for_district(winner: Candidate) -> Return {
  // The returns add up to the result that's declared, with every ballot counted.
  claim count.totals(Progress(:hall)) is some(declared) and every candidate: Candidate {
    result.votes_for(candidate)
      == (if candidate == winner { declared.winner } else { declared.runner_up })
  }

  claim result.ballots() == route.electorate

  lines = by_village(winner)
  Return {
    villages: lines.flat_map(line => line.villages),
    rhododendron: lines.sum(line => line.rhododendron),
    blue_poppy: lines.sum(line => line.blue_poppy),
  }
}
