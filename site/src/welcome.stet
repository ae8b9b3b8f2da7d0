// What a visitor sees in place of any screen that needs an account.
import icons { Icon }
import ./layout { Brand }
import ./sign_in { SignInForm }

pub view Welcome() {
  <main class="welcome">
    <section>
      <Brand/>
      <p class="motto">"Both sides have a say in who hears it."</p>
      <ul>
        <Point icon={icons.users} title="The same five names">
          "The case officer offers the trademark owner and the domain's holder five possible panelists."
        </Point>
        <Point icon={icons.lock} title="Two private lists">
          "Each side may strike out two, and ranks the rest. Neither ever sees the other's list."
        </Point>
        <Point icon={icons.gavel} title="One rule for everyone">
          "The best combined rank hears the case. If they can't, the same lists name who is next."
        </Point>
      </ul>
    </section>
    <div class="stack">
      <SignInForm/>
      <p class="muted sign-in">
        "Been served with a complaint, or asked to hear one? Create an account with the address that it came to."
      </p>
    </div>
  </main>
}

view Point(icon: icons.Drawing, title: Str, children: view()) {
  <li>
    <Icon name={icon}/>
    <div><strong>{title}</strong><p>children()</p></div>
  </li>
}
