// The first screen lists the user's cases.
import ../../src/docket
import ./layout { Shell }

view HomeScreen() at "/" in Shell {
  live cases = await Server.docket.mine()

  <title>"Cases"</title>
  <main class="flow">
    <header>
      <h1>"Your cases"</h1>
      <a class="button primary" href="/file">"File a complaint"</a>
    </header>
    <ul class="list">
      for case in @cases {
        <li><a href="/cases/{case.id}">"{case.domain} ({case.reference})"</a></li>
      }
    </ul>
  </main>
}
