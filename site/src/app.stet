import widgets/tooltips
import ./game
import ./keys
import ./views/board { Board }
import ./views/chimes { Chimes }
import ./views/clues { Clues, Rules }
import ./views/status { Status }
import ./views/tools { Tools }

view Page() {
  <div class="page dark" on.keydown={keys.press(event)}>
    <header class="masthead">
      <h1>"The Doorbell " <em>"Never Repeats"</em></h1>
    </header>
    <main class="play">
      <div class="brief">
        <h2 class="address">{game.door.address()}</h2>
        <Clues/>
        <Rules/>
      </div>
      <Board/>
      <div class="dock">
        <Chimes/>
        <Tools/>
        <Status/>
      </div>
    </main>
    <tooltips.Tooltips/>
  </div>
}
