// The first screen lists the user's cases.
import ../../src/docket
import ./layout { Layout }

view HomeScreen() at "/" in Layout {
  live cases = await Server.docket.mine()

  <header>
    <h1>"Your cases"</h1>
    <a class="button primary" href="/file">"File a complaint"</a>
    <button on.click={Server.sign_out("/")}>"Sign out"</button>
  </header>
  <ul class="list">
    for case in @cases { <li>"{case.domain} ({case.reference})"</li> }
  </ul>
}
