// The stages of the journey in order, and who votes at each. A stage with no voters is a crossing.
pub table Stage   | voters: Int | title: Str {
  apricot_terrace | 3           | "Apricot Terrace"
  millstone       | 5           | "Millstone"
  weavers_shelf   | 6           | "Weavers’ Shelf"
  brook           | 0           | "The Dry Brook"
  honey_cliff     | 7           | "Honey Cliff"
  gorge           | 0           | "Echo Gorge"
  swallows_eave   | 8           | "Swallows’ Eave"
  stair           | 0           | "The Giant’s Stair"
  saltgate        | 9           | "Saltgate"
  needle          | 0           | "Needle Pass"
  last_barley     | 10          | "Last Barley"
  icefall         | 0           | "The Icefall"
  peak            | 0           | "The Greatest Peak"
  house_beyond    | 1           | "The House Beyond"
  descent         | 0           | "The Long Way Down"
  hall            | 0           | "The Counting Hall"
}

// The number of voters on the roll.
pub const electorate = 49

pub const mule_kg = 160
const empty_box_kg = 10
const ballot_kg = 6

pub type Ballots = Int where 0 <= it <= electorate

// Every ballot weighs the same, so the box's weight tells nothing but how many it holds.
pub fn box_kg(ballots: Ballots) -> Int { empty_box_kg + ballots * ballot_kg }

pub proof fn every_ballot_adds_weight(fewer: Ballots, more: Ballots) {
  claim if fewer < more { box_kg(fewer) < box_kg(more) }
}

// The journey ends at the hall, which is followed by itself.
pub fn Stage.next(self) -> Stage {
  claim Int(result) == (if self == :hall { Int(self) } else { Int(self) + 1 })

  Stage.all.get(Int(self) + 1) else :hall
}

// How many people live along the route before this stage.
pub fn Stage.voters_before(self) -> Int {
  Stage.all.sum(other => if Int(other) < Int(self) { other.voters } else { 0 })
}

// The roll leaves nobody out, and counts nobody twice.
claim Stage.apricot_terrace.voters_before() == 0

claim every stage: Stage {
  stage.next().voters_before() == stage.voters_before() + stage.voters
}
