// The label at the foot of the packet: its weight, its directions and its contents.
import ./controls
import ./play
import ./rules/route { Stage, box_kg, electorate, mule_kg }
import ./words

live progress = play.on_show.progress

live directions = match play.visit {
  some(visit) => words.directions_on_visit(visit, play.album)
  none => words.directions(play.election)
}

pub view Label() {
  <footer>
    <Balance box={box_kg(@progress.ballots)}/>
    <section class="directions">
      <h2>{@progress.stage.title}</h2>
      <p role="status">{@directions}</p>
      <small>"Keys: ↑ ↓ aim · ← → strength · Space to throw or let go"</small>
    </section>
    if play.visit is none { <Contents/> } else { <WayBack/> }
  </footer>
}

view Balance(box: Int) {
  // The heavier pan sinks.
  live drop = 10.0 * F64(box - mule_kg) / F64(mule_kg)

  <section class="balance">
    <h3>{words.who_swings_whom(box)}</h3>
    <svg
      viewBox="0 0 200 58"
      role="img"
      aria-label="The mule weighs {mule_kg} kg, and the box {box} kg"
    >
      <path class="post" d="M100 8L96 50L86 56H114L104 50Z"/>
      <line x1="42" y1={12.0 - @drop} x2="158" y2={12.0 + @drop}/>
      <Pan x={42.0} y={12.0 - @drop} load="Mule {mule_kg} kg"/>
      <Pan x={158.0} y={12.0 + @drop} load="Box {box} kg"/>
    </svg>
  </section>
}

view Pan(x: F64, y: F64, load: Str) {
  <g transform="translate({x} {y})">
    <path d="M-24 13L0 0L24 13M-40 13H40V32H-40Z"/>
    <text y="27">{load}</text>
  </g>
}

view Contents() {
  <section class="contents">
    <h3>"{@progress.ballots} of {electorate} ballots, sealed"</h3>
    <div class="seeds" aria-hidden="true">
      for stage in Stage.all.filter(stage => stage.voters > 0) {
        <span>
          for voter in 0..stage.voters {
            <i class.gathered={voter < @progress.voted_at(stage)}></i>
          }
        </span>
      }
    </div>
  </section>
}

view WayBack() {
  <section class="way-back" on.keydown={controls.keep_space(event)}>
    <h3>"Visiting, with a practice box"</h3>
    <button class="primary" on.click={play.end_visit()}>"Back to the election"</button>
  </section>
}
