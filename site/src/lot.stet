// The lot that picks the winner. It's a port so that a test can make it fall either way.
import ./rules/count { Flower }

pub port Lot {
  draw() -> Flower
}

pub data FairLot {}

pub FairLot is Lot {
  fn draw(self) -> Flower { Flower.all[Random.below(2)] }
}
