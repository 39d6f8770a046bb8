// The frame around one thing that needs another look.
import icons { Drawing, Icon }

pub view Concern(
  icon: Drawing,
  title: Str,
  detail: Str,
  children: view(),
  is_conflict: Bool = false,
) {
  <article class.conflict={is_conflict}>
    <h3><Icon name={icon}/>{title}</h3>
    <p>{detail}</p>
    children()
  </article>
}
