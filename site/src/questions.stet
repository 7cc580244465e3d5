// The two questions that are asked before an election is ended.
import widgets/dialog
import ./grip
import ./journey
import ./play
import ./recovery
import ./rules/journal { Journal }

pub live is_asking = ask_to_start_again.running or ask_to_hold_another_election.running

// What "Hold another election" last asked about, until the journey moves on.
var result_in_question: Journal? = none

task forget_result_in_question {
  restart on journey.journal.progress

  @result_in_question = none
}

pub action ask_to_start_again() {
  skip if running

  grip.relax()
  if await dialog.confirm(
    "Start again?",
    detail: "This election will be called off, and the mule will set out with an empty box. The album is kept.",
    accept: "Call a new election",
    decline: "Carry on",
    is_destructive: true,
  ) {
    await recovery.wait_to_save()
    play.start_again()
  }
}

pub action ask_to_hold_another_election() {
  skip if running

  @result_in_question = journey.journal
  if await dialog.confirm(
    "Hold another election?",
    detail: "This result will be gone, and the mule will set out with an empty box. The album is kept.",
    accept: "Call a new election",
    decline: "Keep the result",
    is_destructive: true,
  ) {
    await recovery.wait_to_save()

    // The yes isn't about an election that another tab has begun since, even one that's over.
    journey.read_again()
    if @result_in_question == journey.journal { play.hold_another_election() }
  }
}
