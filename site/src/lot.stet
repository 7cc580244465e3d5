// The lot that picks the winner. It's a port so that a test can make it fall either way.
import ./rules/count { Candidate }

pub port Lot {
  draw() -> Candidate
}

pub data FairLot {}

pub FairLot is Lot {
  fn draw(self) -> Candidate { Candidate.all[Random.below(2)] }
}
