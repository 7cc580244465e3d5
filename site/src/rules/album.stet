// What a player keeps from one election to the next: the flowers won, and the stages passed.
import json { Json }
import ./route { Stage }
import ./wildflower { Wildflower }

// Stages are passed in order, so it's enough to know the furthest that has been `reached`.
pub type Album { flowers: List<Wildflower>, reached: Stage }
  // Nothing that's entered takes away a flower, or closes a stage.
  claim every method {
    every flower: Wildflower {
      if old @has(flower) { @has(flower) }
    }
  }
  claim every method {
    every stage: Stage {
      if old @has_passed(stage) { @has_passed(stage) }
    }
  }

pub Album is Json { is_saved = true }

pub fn Album.new() -> Album {
  claim every flower: Wildflower { not result.has(flower) }
  claim every stage: Stage { not result.has_passed(stage) }

  Album { flowers: [], reached: :apricot_terrace }
}

pub fn Album.has(self, flower: Wildflower) -> Bool { @flowers.has(flower) }
pub fn Album.has_passed(self, stage: Stage) -> Bool { Int(stage) < Int(@reached) }

// A flower counts once, however often it's won.
pub fn Album.count(self) -> Int { Wildflower.all.count(flower => @has(flower)) }

pub fn Album.is_full(self) -> Bool { @count() == Wildflower.all.size }
pub fn Album.label(self) -> Text { "{@count()} of {Wildflower.all.size} flowers" }

// Notes that the pair have come as far as `reached`, and any flower that they've just won.
pub fn Album.enter(edit self, reached: Stage, won: Wildflower?) {
  claim every flower: Wildflower { @has(flower) == (old @has(flower) or won == flower) }
  claim every stage: Stage {
    @has_passed(stage) == (old @has_passed(stage) or Int(stage) < Int(reached))
  }

  if Int(reached) > Int(@reached) { @reached = reached }
  if won is some(flower) and not @has(flower) { @flowers.push(flower) }
}

// The album as it is with the pair at this stage, whether or not that has been entered.
pub fn Album.at(self, stage: Stage) -> Album {
  var album = copy self
  album.enter(stage, none)
  album
}

// All that's in either album.
pub fn Album.joined(take self, other: Album) -> Album {
  claim every flower: Wildflower { result.has(flower) == (@has(flower) or other.has(flower)) }
  claim every stage: Stage {
    result.has_passed(stage) == (@has_passed(stage) or other.has_passed(stage))
  }

  flowers = @flowers + other.flowers.filter(flower => not @has(flower))
  Album { flowers, reached: @at(other.reached).reached }
}
