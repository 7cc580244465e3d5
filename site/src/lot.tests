import test_tabs { BrowserTab, TabStorageArea, TestColor, css, wait }
import ./helpers/player { Silence, fling, says, swing_across, text_of }
import ./helpers/saves { open_game }
import ./rules/land { course_of }
import ./rules/route { Stage }
import ./sound { Speaker, Tone }

data LoadedLot { winner: Candidate }

LoadedLot is Lot {
  fn draw(self) -> Candidate { @winner }
}

// What an onlooker can learn from one frame. Each frame has its colors taken from other places.
data Glimpse { said: Text, stored: Text, colors: List<TestColor> }
data Election { glimpses: List<Glimpse>, tones: List<Tone>, declared: Text }

fn all_stored(tab: BrowserTab) -> Text {
  var stored = ""
  for area in TabStorageArea.all {
    for key in tab.stored_keys(area) {
      stored += "{area.name} {key} {tab.stored(area, key) else ""}\n"
    }
  }

  // The result is saved as the box comes down at the hall.
  if not stored.contains(`"stage":"hall"`) { return stored }
  stored.replace(`"winner":"rhododendron"`, "").replace(`"winner":"blue_poppy"`, "")
}

fn colors_of(tab: BrowserTab, frame: Int) -> List<TestColor> {
  List.filled_by(8, i => {
    sample = frame * 8 + i
    tab.color_at(css("canvas"), F64(sample * 587 % 953), F64(sample * 173 % 421))
  })
}

// Frames come on the clock's quarter seconds. Acting halfway between them keeps two elections in
// step.
fn wait_for_a_frame() { wait(Duration.from_ms(375 - Clock.now().ms() % 250)) }

fn look_on_until(tab: BrowserTab, edit glimpses: List<Glimpse>, is_over: fn() -> Bool) {
  for _ in 0..80 {
    if is_over() { return }
    colors = colors_of(tab, glimpses.size)
    glimpses.push(Glimpse { said: tab.screen(), stored: all_stored(tab), colors })
    wait_for_a_frame()
  }

  panic("the election is stuck")
}

fn hold_election(browser: Str) -> Election {
  earlier_tones = Speaker.play.calls.size
  wait_for_a_frame()
  tab = open_game(browser: browser)

  // Clouds and petals drift by the clock, which is later for the second election.
  tab.set_reduced_motion(true)
  wait_for_a_frame()

  var glimpses = List<Glimpse>()
  fling(tab, 90, 30)
  look_on_until(tab, edit glimpses, () => says(tab, "Drag back"))
  for stage in Stage.all {
    aim = course_of(stage).sure_aim else break
    fling(tab, aim.degrees, aim.strength)
    if stage is :swallows_eave | :last_barley {
      look_on_until(tab, edit glimpses, () => says(tab, "Press to let go"))
      swing_across(tab, stage)
    }

    look_on_until(tab, edit glimpses, () => says(tab, "The mule plods on"))
    look_on_until(tab, edit glimpses, () => not says(tab, "The mule plods on"))
  }

  declared = text_of(tab, ".winner")
  tab.close()
  Election {
    glimpses,
    tones: Speaker.play.calls[earlier_tones..].map(call => call.args.tone),
    declared,
  }
}

test "all that's drawn, said, sounded and stored on the way is the same whichever flower wins"
    with test_tabs, Speaker = Silence {}, Lot = LoadedLot { winner: :blue_poppy } {
  set_time_limit(20m)
  first = hold_election("first")
  for _ in 0..Lot.draw.calls.size { Lot.draw.answer_next(:rhododendron) }
  second = hold_election("second")

  expect first.declared == "Blue Poppy 25" and second.declared == "Rhododendron 25"
  expect first.tones.size > 49 and first.tones == second.tones
  expect first.glimpses.size > 400 and first.glimpses.size == second.glimpses.size
  for frame, glimpse in first.glimpses { expect glimpse == second.glimpses[frame] }
}

test "the real lot can fall either way" {
  drawn = List.filled_by(64, _ => FairLot {}.draw())
  expect Candidate.all.all(candidate => drawn.has(candidate))
}
