import widgets/tooltips
import ./game
import ./views/board { Board }
import ./views/clues { Clues, Rules }

view Page() {
  <div class="page dark">
    <header class="masthead">
      <h1>"The Doorbell " <em>"Never Repeats"</em></h1>
    </header>
    <main class="play">
      <div class="brief">
        <h2 class="address">{game.door.address()}</h2>
        <Clues/>
        <Rules/>
      </div>
      <Board/>
    </main>
    <tooltips.Tooltips/>
  </div>
}
