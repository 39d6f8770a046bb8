// The bench shows the two pieces to hold side by side, and takes the answer.
import icons { Icon }
import /site/src/desk
import /site/src/dialogs
import /site/src/requests
import /site/src/round
import /site/src/rules/board { Card, card_of }
import /site/src/rules/comparison { Comparison, Verdict }
import /site/src/rules/conflicts { is_disputed }
import /site/src/rules/grading { standing_of }
import /site/src/rules/questions { Question }
import /site/src/sitting
import /site/src/wording
import ./round_parts { CheckButton }
import ./stone { Stone }

pub view Bench() {
  <section class="bench dark" id="bench" tabindex="-1" aria-label="Bench">
    if sitting.question is some(question) { <Asking question={question}/> } else { <Idle/> }
    <div class="news" role="status">
      if not round.is_on and sitting.just_answered is some(latest) {
        <p class="latest">"#{latest.number} {wording.judgment(desk.tray, latest)}."</p>
        if outcome(latest) is some(sentence) { <p class="outcome">{sentence}</p> }
      }
    </div>
  </section>
}

view Asking(question: Question) {
  left = card_of(desk.survey, question.left) else return
  right = card_of(desk.survey, question.right) else return

  <h2 aria-live="polite">
    "Hold " <b>{left.piece.label}</b> " beside " <b>{right.piece.label}</b>
  </h2>
  <p class="reason">{reason(question, left)}</p>
  <div class="light-box">
    <Specimen key={left.id} card={left}/>
    <Specimen key={right.id} card={right}/>
  </div>
  <div class="answers">
    <Answer verdict={:left_clearer} label="{left.piece.label} is clearer" shortcut="1"/>
    <Answer verdict={:right_clearer} label="{right.piece.label} is clearer" shortcut="3"/>
    <Answer verdict={:alike} label="They look the same" shortcut="2"/>
    if sitting.is_requested {
      <button on.click={requests.cancel()}>"Never mind"</button>
    } else {
      <button disabled={not sitting.can_postpone} on.click={sitting.postpone()}>
        "Ask me later"
      </button>
    }
  </div>
  if round.is_on {
    <div class="round">
      <p aria-live="polite">"{round.pairs_left.with_noun("pair", "pairs")} left"</p>
      <button class="small" on.click={round.stop()}>"Stop checking"</button>
    </div>
  } else {
    <UnfinishedSetup/>
  }
}

// The bench says what's wrong with the ladder both beside a question and when it's idle.
const out_of_order = "The ladder is out of order"
const rule_of_order = "Each reference has to be clearer than the next."

fn missing_reference(slot: Int) -> Text {
  "A piece has yet to mark the line between {wording.boundary(desk.tray, slot)}."
}

view ChooseReference(slot: Int, ...button) {
  <button on.click={dialogs.open(:reference(slot))} ...>"Choose it"</button>
}

// The bench goes on asking what it can, which would otherwise make the ladder look finished.
view UnfinishedSetup() {
  if desk.tray.references.find(none) is some(slot) {
    vacant = desk.tray.references.count(reference => reference is none)
    <div class="setup">
      <p>
        <b>"{vacant.with_noun("line has", "lines have")} no reference. "</b>
        {missing_reference(slot)}
      </p>
      <ChooseReference class="small" slot={slot}/>
    </div>
  }
  if not desk.wrong_gaps.is_empty() {
    <div class="setup">
      <p><b>"{out_of_order}. "</b> {rule_of_order}</p>
    </div>
  }
}

// A round leaves out the piece's note, since that may name a grade, and keeps its card shut.
view Specimen(card: Card) {
  <figure>
    <button
      class="plain"
      aria-label="Open the card of {card.piece.label}"
      disabled={round.is_on}
      on.click={dialogs.open(:piece(card.id))}
    >
      <Stone card={card} is_on_bench/>
      <b>{card.piece.label}</b>
    </button>
    <figcaption>
      <small>
        if not round.is_on { {card.piece.note} }
      </small>
    </figcaption>
  </figure>
}

view Answer(verdict: Verdict, label: Str, shortcut: Str) {
  <button
    class.primary={verdict != :alike}
    aria-label={label}
    aria-keyshortcuts={shortcut}
    on.click={sitting.answer(verdict)}
  >
    {label}
    <kbd>{shortcut}</kbd>
  </button>
}

view Idle() {
  live spot_check = questions.repeat_question(desk.survey)

  <div class="idle">
    if desk.tray.pieces.is_empty() {
      <Icon name={icons.gem}/>
      <h2>"Your tray is empty"</h2>
      <p>
        "List your pieces by their labels. Then choose a few as references, and start comparing."
      </p>
      <button class="primary" on.click={dialogs.open(:add_pieces)}>"Add your pieces"</button>
    } else if not desk.survey.conflicts.is_empty() {
      <Icon name={icons.scale}/>
      <h2>"Some answers conflict"</h2>
      <p>"Look again at one of them, or withdraw the one that you doubt."</p>
    } else if not desk.wrong_gaps.is_empty() {
      <Icon name={icons.arrow_left_right}/>
      <h2>{out_of_order}</h2>
      <p>{rule_of_order}</p>
    } else if desk.tray.references.find(none) is some(slot) {
      <Icon name={icons.milestone}/>
      <h2>"Choose your references"</h2>
      <p>{missing_reference(slot)}</p>
      <ChooseReference class="primary" slot={slot}/>
    } else if not desk.board.ungraded.is_empty() {
      <Icon name={icons.hourglass}/>
      <h2>"Nothing more can be asked"</h2>
      <p>"The pieces that are left are away, or need a reference that is."</p>
    } else {
      <Icon name={icons.check_check}/>
      <h2>"Every piece has its place"</h2>
      if @spot_check is some(question) {
        <button on.click={sitting.request(question)}>"Test my eye on an earlier pair"</button>
      }
    }
    <Unconfirmed/>
  </div>
}

view Unconfirmed() {
  count = desk.marks.size - desk.confirmed

  if count == 0 { return }

  <div class="unconfirmed">
    <p>
      "{count.with_noun("grade is", "grades are")} unconfirmed."
      if round.pairs_left == 0 { " Checking has to wait for pieces that are away." }
    </p>
    <CheckButton class="primary"/>
  </div>
}

fn reason(question: Question, left: Card) -> Text {
  match question.purpose {
    :place if sitting.hunch is some(name) => "You expect it to be {name}. This will test that."
    :place => match left.standing {
      :open(clearest, cloudiest) if cloudiest - clearest < desk.tray.references.size => {
        "It could still be {wording.listed(desk.tray.grades[clearest..cloudiest + 1], "or")}."
      }
      else => "Which one is easier to see through?"
    }
    :check_ladder => "Both are references. This checks that they're in order."
    :second_look => "Take your time. This overrules any other answer for the pair."
    // A repeat is only a fair test if it isn't announced.
    :repeat | :chosen | :check_grade => "Which one is easier to see through?"
  }
}

// What came of an answer, if it did more than narrow a piece down.
fn outcome(latest: Comparison) -> Text? {
  if latest.occasion == :repeat {
    original = try questions.original_of(desk.tray.comparisons, latest)
    result_word = if original.agrees_with(latest) { "agreed" } else { "disagreed" }
    return "That was a repeat, and it {result_word} with #{original.number}."
  }

  if is_disputed(desk.survey.conflicts, latest.left, latest.right) {
    return "That conflicts with what you've said before."
  }

  for id in [latest.left, latest.right] {
    :graded(grade) = standing_of(desk.survey, id) else continue
    return "{desk.label(id)} is graded {desk.tray.grades[grade]}."
  }

  none
}
