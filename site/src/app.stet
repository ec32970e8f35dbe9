import widgets/toasts
import widgets/tooltips
import ./choices
import ./game
import ./keys
import ./saving
import ./setting
import ./speaker { Speaker, WebAudio }
import ./views/bad_link { BadLink }
import ./views/board { Board }
import ./views/chimes { Chimes }
import ./views/chooser { CluePicker, VerdictCard }
import ./views/clues { Clues, Guide, Rules }
import ./views/composer { Composer }
import ./views/head_start { HeadStart }
import ./views/hint_card { HintCard }
import ./views/masthead { Masthead }
import ./views/porch { Porch }
import ./views/status { Status }
import ./views/streets { Streets }
import ./views/tools { Tools }
import ./views/welcome { Welcome }
import ./visiting  // Nothing calls it, but its task has to run.

// Work is saved only by recording it at one door or the draft. The rest save a name or a choice.
claim never uses Storage.set except [
  saving.record_street,
  saving.record_friend,
  saving.record_draft,
  saving.list_friend,
  choices.remember_door,
  choices.remember_quiet,
]

with Speaker = WebAudio {}

view Page() {
  <title>"{game.scene.title()} · The Doorbell Never Repeats"</title>
  <div id="top" class="page dark" on.keydown={keys.press(event)}>
    <Masthead/>
    if game.scene == :bad_link { <BadLink/> } else { <Play/> }
    <Streets/>
    <toasts.ToastList/>
    <tooltips.Tooltips/>
  </div>
}

view Play() {
  <main class="play">
    <div class="brief">
      <Porch/>
      if game.scene == :draft { <Guide/> } else { <Clues key={game.scene}/> }
      <Rules/>
    </div>
    <Board key={game.scene}/>
    <div class="aids">
      <div class="tray">
        <div class="dock">
          if setting.verdict is some(verdict) {
            <VerdictCard verdict={verdict}/>
          } else {
            <Chimes/>
            <Tools/>
            <div class="footing"><Status/><HeadStart/></div>
            if setting.is_composing { <Composer/> }
          }
        </div>
        <HintCard/>
      </div>
      if game.is_solved { <Welcome/> }
      if setting.plan is some(plan) { <CluePicker plan={plan}/> }
    </div>
  </main>
}
