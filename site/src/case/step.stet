// The card at the top of a case, which says what's happening and who has to act.
import icons { Icon }

pub view Step(
  title: Str,
  is_yours: Bool = false,
  icon: icons.Drawing = icons.hourglass,
  children: view(),
) {
  <section class="card stack step" class.yours={is_yours} aria-label="Next step">
    <h2>
      <Icon name={if is_yours { icons.circle_arrow_right } else { icon }}/>
      {title}
    </h2>
    children()
  </section>
}
