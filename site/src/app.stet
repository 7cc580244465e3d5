// The page is laid out as a seed packet, with the game as its picture.
import ./label { Label }
import ./mountains { Mountains }
import ./play

view Page() {
  <main class="packet light" on.keydown={play.key_down(event)} on.keyup={play.key_up(event)}>
    <header>
      <p class="throws">{play.throws.with_noun("throw", "throws")}</p>
      <h1>"The Weight " <i>"of the"</i> " Vote"</h1>
    </header>
    <div class="plate">
      <Mountains/>
      if play.aim is some(aim) { <output class="aim">{aim.label()}</output> }
    </div>
    <Label/>
  </main>
}
