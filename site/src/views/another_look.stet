// The list of what needs another look.
import icons { Icon }
import /site/src/desk
import /site/src/rules/chains { Chain }
import /site/src/wording
import ./evidence { Evidence }

pub view AnotherLook() {
  if desk.survey.conflicts.is_empty() { return }

  <section class="another-look" aria-label="Needs another look">
    <h2>"Needs another look"</h2>
    for at, circle in desk.survey.conflicts key at { <Conflict circle={circle} on.look_again={}/> }
  </section>
}

pub view Conflict(circle: Chain, on.look_again) {
  <article class="conflict">
    <h3>
      <Icon name={icons.triangle_alert}/>
      if circle.size == 2 {
        "One pair, two answers"
      } else {
        "These {circle.size} go round in a circle"
      }
    </h3>
    <p>
      "They can't {if circle.size == 2 { "both" } else { "all" }} be right. {held_back(circle)}"
    </p>
    <Evidence chain={circle} on.look_again={on.look_again()}/>
  </article>
}

fn held_back(circle: Chain) -> Text {
  held = circle.map(link => link.from).filter(id => not desk.tray.is_reference(id))
  if held.is_empty() { return "No grade will rest on them until this is settled." }
  labels = wording.listed(held.map(id => desk.label(id)), "and")
  "{labels} {if held.size == 1 { "has" } else { "have" }} no grade until this is settled."
}
