// The page is laid out as a seed packet, with the game as its picture.
import ./mountains { Mountains }

view Page() {
  <main class="packet light">
    <header>
      <h1>"The Weight " <i>"of the"</i> " Vote"</h1>
    </header>
    <div class="plate"><Mountains/></div>
  </main>
}
