// What a setter has while they choose the clues.
import icons { Icon }
import widgets/menus
import ../rules/clue { Clue, ClueKind, kind_of, ordinal }
import ../rules/plan { Plan, Verdict }
import ../setting
import ./board { focus_selection }
import ./disc { Sentence }
import ./sender { Sender }

pub view VerdictCard(verdict: Verdict) {
  <div class="judgment" class.ready={verdict == :ready}>
    <div role="status">
      <p class="verdict">{verdict.text}</p>
      <p class="advice">{advice_on(verdict)}</p>
    </div>
    <div class="moves">
      <button
        on.click={
          setting.go_back()
          focus_selection()
        }
      >
        <Icon name={icons.arrow_left}/>"Change the table"
      </button>
      if setting.invitation is some(invitation) {
        <Sender invitation={invitation}/>
      } else {
        <button class="primary" disabled={verdict == :nothing_left} on.click={show_enough()}>
          "Show enough"
        </button>
      }
    </div>
  </div>
}

// The button gives way to "Send it", so the focus has to go on.
fn show_enough() {
  setting.show_enough()
  Window.focus("send")
}

fn advice_on(verdict: Verdict) -> Text {
  match verdict {
    :nothing_left => "Press a chime to hide it."
    :ambiguous(cell) => "Another differs at the mark: row {cell.row + 1}, {ordinal(cell.place)}."
    :too_hard => "Show another chime, or add a clue."
    :ready => "It has one answer, and hints can finish it."
  }
}

pub view CluePicker(plan: Plan) {
  live offered = plan.true_clues().filter(clue => not plan.design.clues.has(clue))

  // It takes the focus when a clue's button goes.
  <section class="picker side-panel" tabindex="-1">
    <h2>"Add a clue"</h2>
    <div class="kinds">
      for kind in ClueKind.all {
        <Offers kind={kind} clues={@offered.filter(clue => kind_of(clue) == kind)}/>
      }
    </div>
    <ul>
      for clue in plan.design.clues key clue {
        <li class="chosen">
          <Wording clue={clue}/>
          <button
            class="ghost icon"
            aria-label="Remove: {clue.text()}"
            on.click={setting.remove_clue(clue)}
          >
            <Icon name={icons.trash_2}/>
          </button>
        </li>
      }
    </ul>
  </section>
}

view Offers(kind: ClueKind, clues: List<Clue>) {
  <menus.Menu popup_label={kind.title}>
    view label() { <Icon name={icons.plus}/>{kind.title} }
    for clue in clues key clue {
      <menus.MenuItem aria-label={clue.text()} on.click={setting.add_clue(clue)}>
        <Wording clue={clue}/>
      </menus.MenuItem>
    }
    if clues.is_empty() {
      <menus.MenuItem disabled>"There's no true clue of this kind to add."</menus.MenuItem>
    }
  </menus.Menu>
}

view Wording(clue: Clue) {
  <span>
    if clue is :swaps(_, pairs) {
      <span class="swap-mark" aria-hidden="true">{"×".repeat(pairs)}</span>
      " "
    }
    <Sentence text={clue.text()}/>
  </span>
}
