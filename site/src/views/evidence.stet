// Shows a chain of comparisons, each of which can be looked at again or withdrawn.
import icons { Icon }
import widgets/toasts
import /site/src/desk
import /site/src/rules/board { card_of }
import /site/src/rules/chains { Link }
import /site/src/rules/comparison { PieceId }
import /site/src/sitting
import /site/src/withdrawing
import /site/src/wording
import ./stone { Stone }

// `on.look_again` comes as a pair goes to the bench, so that a dialog can get out of the way.
pub view Evidence(chain: [Link], on.look_again) {
  <ol class="evidence">
    for at, link in chain key at {
      <EvidenceRow link={link} on.look_again={on.look_again()}/>
    }
  </ol>
}

view EvidenceRow(link: Link, on.look_again) {
  made = link.comparison

  // A link names the clearer piece first, whichever side of the bench that was on.
  relation = wording.relation(if link.is_strict() { :left_clearer } else { :alike })

  <li>
    <span class="pair"><Chip id={link.from}/><Chip id={link.to}/></span>
    <div>
      <p class="says"><b>{desk.label(link.from)}</b> " {relation} " <b>{desk.label(link.to)}</b></p>
      <small>"#{made.number} · {wording.occasion(made.occasion)}"</small>
    </div>
    <button
      class="small"
      aria-label="Look again at #{made.number}"
      on.click={
        sitting.look_again(made)
        on.look_again()
      }
    >
      "Look again"
    </button>
    <button
      class="ghost icon small"
      aria-label="Withdraw #{made.number}"
      data-tip="Withdraw this answer"
      on.click={withdraw(event, made.number)}
    >
      <Icon name={icons.eraser}/>
    </button>
  </li>
}

// The row vanishes, so a toast says where the comparison has gone.
fn withdraw(event: PointerEvent, number: Int) {
  if not withdrawing.click(event, number, true) { return }
  toasts.show("#{number} is withdrawn. You can restore it under Comparisons.")
}

view Chip(id: PieceId) {
  card = card_of(desk.survey, id) else return

  <Stone card={card}/>
}
