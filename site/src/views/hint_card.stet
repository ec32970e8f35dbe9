// Shows a hint, first as a nudge and then in full.
import icons { Icon }
import ../hints
import ../rules/hint { Hint }
import ../rules/hint_words { conclusion, explanation, nudge, objection_text }
import ../rules/shortlist { Option }
import ./board { focus_selection }
import ./disc { Disc, Sentence }

pub view HintCard() {
  <div id="hint" class="slot" aria-live="polite">
    if hints.current is some(hint) {
      <section class="hint" aria-label="Hint">
        <button
          class="ghost icon small close"
          aria-label="Close the hint"
          on.click={
            hints.dismiss()
            focus_selection()
          }
        >
          <Icon name={icons.x}/>
        </button>
        if hints.is_explained {
          <Explanation hint={hint}/>
        } else {
          <p><Sentence text={nudge(hint)}/></p>
        }
        <button class="primary small" on.click={go_on()}>
          {next_move(hint, hints.is_explained)}
        </button>
      </section>
    }
  </div>
}

table next_move(hint: Hint, is_explained: Bool) -> Str {
  _              | false => "Show me"
  :mistake(_, _) | true  => "Take it out"
  :step(_)       | true  => "Fill it in"
}

fn go_on() {
  if not hints.is_explained { return hints.explain() }
  hints.follow()
  focus_selection()
}

view Explanation(hint: Hint) {
  <p><Sentence text={explanation(hint)}/></p>
  if hint is :step(step) {
    if step.reason is :shortlist(options) {
      <ul>
        for at, option in options key at { <Weighed option={option} row={step.row}/> }
      </ul>
    }
    <p><Sentence text={conclusion(step)}/></p>
  }
}

view Weighed(option: Option, row: Size) {
  <li class.crossed={option.objection is not none}>
    <span class="order">
      for chime in option.tune.chimes { <Disc chime={chime}/> }
    </span>
    " "
    if option.objection is some(objection) {
      {objection_text(objection, row)}
    } else {
      "fits so far"
    }
  </li>
}
