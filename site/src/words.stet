// What the packet says at each moment.
import ./rules/album { Album }
import ./rules/game { Game }
import ./rules/route { Stage, mule_kg }
import ./rules/visit { Ending, Visit }
import ./rules/wildflower { Wildflower }

table advice_for(stage: Stage) -> Str {
  :apricot_terrace => "Drag back from anywhere, and let go to fling the box up to the brass ring."
  :millstone       => "The millers live almost straight up. Pull down to throw high."
  :weavers_shelf   => "It’s further than the rope. Throw low and hard, and the mule will have to trot."
  :brook           => "There is no bridge. Throw the box across, and the mule will follow."
  :honey_cliff     => "Give it everything. The mule may leave the ground, and won’t mind."
  :gorge           => "Throw high and hard. It’s the mule that has to reach the far ledge."
  :swallows_eave   => "This village hangs over nothing at all. Catch the ring, and hold on."
  :stair           => "The box now outweighs the mule. Land either one on top, and the other will follow."
  :saltgate        => "The salt traders have waited since dawn. Take the mule up with you."
  :needle          => "Go over the needle, end over end."
  :last_barley     => "Ten people farm the highest field in the district. Catch their ring."
  :icefall         => "There’s only one way on, and it’s steeply up."
  :peak            => "One name is left on the roll, and its owner lives on the other side."
  :house_beyond    => "She has never missed an election. Gently does it."
  :descent         => "Her ballot weighs the same as any other, and it’s just enough."
  :hall            => "Every ballot has arrived. The mule would like its supper."
}

const consolations = [
  "A miss. Nobody is hurt, and the seal has held.",
  "A miss. The mule has no comment.",
  "A miss. The mule goes on chewing.",
]

// They take turns, and the first miss has the first of them.
fn consolation_for(misses: Int) -> Str { consolations[(misses - 1).floor_mod(consolations.size)] }

pub fn directions(game: Game) -> Text {
  advice = before_throwing(game)
  if game.hint() is some(hint) { return "{advice} Follow the gold dots: {hint.label()}." }
  match game.phase {
    :ready => advice
    :flying(_) => "Away it goes."
    :dangling(_, _) => while_dangling(game)
    :rebounding(_) if game.has_skipped_village => "A miss. The village has yet to vote."
    :rebounding(_) => consolation_for(game.misses)
    :plodding(_, _) => "The mule plods on. Press and hold to hurry it."
  }
}

fn before_throwing(game: Game) -> Str {
  if not game.progress.has_voters_waiting() and game.course().ring is not none {
    return "Both ways are open: land on the far ledge, or catch the ring."
  }

  if game.has_skipped_village {
    return "The village has yet to vote, so catch its ring first."
  }

  advice_for(game.progress.stage)
}

fn while_dangling(game: Game) -> Str {
  if game.progress.has_voters_waiting() {
    return "The poll is open. Press and hold to pass the time."
  }

  if game.course().far_ledge is none { return "Everyone here has voted." }
  if game.misses > 0 { return "Press to let go while the dots are gold." }
  "Everyone here has voted. Press to let go as the mule swings up toward the far ledge."
}

pub fn directions_on_visit(visit: Visit, album: Album) -> Text {
  if visit.game.phase is :flying(_) { return "Away it goes." }
  if visit.game.phase is :rebounding(_) and visit.ending is some(ending) {
    return "{verdict(ending)} Back to the ledge."
  }

  advice = advice_on_visit(visit, album)
  if visit.hint() is some(hint) { return "{advice} Follow the gold dots: {hint.label()}." }
  hint = visit.flower_hint(album) else return advice
  "{advice} Follow the violet dots: {hint.label()}."
}

fn advice_on_visit(visit: Visit, album: Album) -> Text {
  flower = Wildflower.at(visit.game.progress.stage)
    else return "No flower grows here, but it’s a fine flight."
  if album.has(flower) {
    return "The {flower.title} is in your album. Throw for the joy of it."
  }

  // The violet dots follow the box, so without this they'd seem to miss the flower.
  course = visit.game.course()
  if visit.flower_hint(album) is not none and course.flower_spot?.is_for_mule == true {
    end = if course.ring is none { "far ledge" } else { "ring" }
    return "The mule will pick the {flower.title} on the way to the {end}."
  }

  goal = if course.ring is none { "land on the far ledge" } else { "catch the ring" }
  "Touch the {flower.title} with box or mule, and {goal}."
}

fn verdict(ending: Ending) -> Text {
  if ending.won is some(flower) { return "The {flower.title} is yours." }
  match ending.outcome {
    :caught => "A good catch."
    :landed => "A good landing."
    :missed => "A miss."
  }
}

pub fn who_swings_whom(box_kg: Int) -> Str {
  if box_kg > mule_kg { return "The box swings the mule" }
  if box_kg * 2 > mule_kg { return "The box lifts the mule" }
  if box_kg * 4 > mule_kg { "The box tugs the mule" } else { "The mule swings the box" }
}

expect who_swings_whom(28) == "The mule swings the box"
expect who_swings_whom(58) == "The box tugs the mule"
expect who_swings_whom(160) == "The box lifts the mule"
expect who_swings_whom(166) == "The box swings the mule"
