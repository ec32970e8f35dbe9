import widgets/toasts
import widgets/tooltips
import ./choices
import ./game
import ./keys
import ./saving
import ./speaker { Speaker, WebAudio }
import ./views/board { Board }
import ./views/chimes { Chimes }
import ./views/clues { Clues, Rules }
import ./views/hint_card { HintCard }
import ./views/masthead { Masthead }
import ./views/porch { Porch }
import ./views/status { Status }
import ./views/streets { Streets }
import ./views/tools { Tools }
import ./views/welcome { Welcome }

// Progress is saved only by recording the work at one door. The other two save a choice each.
claim never uses Storage.set except [saving.record, choices.remember_door, choices.remember_quiet]

with Speaker = WebAudio {}

view Page() {
  <title>"{game.door.address()} · The Doorbell Never Repeats"</title>
  <div id="top" class="page dark" on.keydown={keys.press(event)}>
    <Masthead/>
    <main class="play">
      <div class="brief">
        <Porch/>
        <Clues key={game.door}/>
        <Rules/>
      </div>
      <Board key={game.door}/>
      <div class="aids">
        <div class="tray">
          <div class="dock">
            <Chimes/>
            <Tools/>
            <Status/>
          </div>
          <HintCard/>
        </div>
        if game.is_solved { <Welcome/> }
      </div>
    </main>
    <Streets/>
    <toasts.ToastList/>
    <tooltips.Tooltips/>
  </div>
}
