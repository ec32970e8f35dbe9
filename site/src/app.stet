import widgets/toasts
import widgets/tooltips
import ./choices
import ./game
import ./keys
import ./saving
import ./speaker { Speaker, WebAudio }
import ./views/bad_link { BadLink }
import ./views/board { Board }
import ./views/chimes { Chimes }
import ./views/clues { Clues, Rules }
import ./views/hint_card { HintCard }
import ./views/masthead { Masthead }
import ./views/porch { Porch }
import ./views/status { Status }
import ./views/streets { Streets }
import ./views/tools { Tools }
import ./views/welcome { Welcome }

// Work is saved only by recording it at one door. The others save a door's name, or a choice each.
claim never uses Storage.set except [saving.record, saving.record_friend, saving.list_friend, choices.remember_door, choices.remember_quiet]

with Speaker = WebAudio {}

view Page() {
  <title>"{game.scene.title()} · The Doorbell Never Repeats"</title>
  <div id="top" class="page dark" on.keydown={keys.press(event)}>
    <Masthead/>
    if game.scene == :bad_link { <BadLink/> } else { <Play/> }
    <Streets/>
    <toasts.ToastList/>
    <tooltips.Tooltips/>
  </div>
}

view Play() {
  <main class="play">
    <div class="brief">
      <Porch/>
      <Clues key={game.scene}/>
      <Rules/>
    </div>
    <Board key={game.scene}/>
    <div class="aids">
      <div class="tray">
        <div class="dock">
          <Chimes/>
          <Tools/>
          <Status/>
        </div>
        <HintCard/>
      </div>
      if game.is_solved { <Welcome/> }
    </div>
  </main>
}
