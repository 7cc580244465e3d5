// The notice that's posted at the hall when the count is done.
import ./arrival
import ./journey
import ./play
import ./questions
import ./returns_sheet { ReturnsSheet }
import ./rules/count { Candidate }
import ./rules/route { Stage }

// There's one throw for each stage before the hall.
const fewest_throws = Int(Stage.hall)

pub view Declaration() {
  // It goes with the notice, so the next election's returns begin shut.
  var is_sheet_open = false

  winner = journey.journal.declared_winner() else return
  votes = count.totals(play.election.progress) else return

  <section class="declaration" aria-label="The result">
    <h3>"For the district’s flower"</h3>
    <h2>"Carried by one vote"</h2>
    <dl>
      for candidate in Candidate.all {
        <div class.winner={candidate == winner}>
          <dt>{candidate.title}</dt>
          <dd>
            {if candidate == winner { votes.winner } else { votes.runner_up }}
          </dd>
        </div>
      }
    </dl>
    <p>"It could have been anyone’s, and nobody will ever know whose."</p>
    <p class="record">
      <span class="score">
        "Delivered in {journey.journal.throws.with_noun("throw", "throws")}. It can be done in {fewest_throws}."
      </span>
      " "
      <b class="picked">{play.album.label()}</b>
    </p>
    <div class="choices">
      <button on.click={if arrival.is_meant(event) { @is_sheet_open = true }}>
        "Returns"
      </button>
      <button
        class="primary"
        on.click={if arrival.is_meant(event) { questions.ask_to_hold_another_election() }}
      >
        "Hold another election"
      </button>
    </div>
  </section>
  if @is_sheet_open {
    <ReturnsSheet winner={winner} on.close={@is_sheet_open = false}/>
  }
}
