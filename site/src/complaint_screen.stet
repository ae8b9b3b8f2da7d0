// The form with which a trademark owner starts a case.
import router
import ../../src/account
import ../../src/complaints
import ./layout { Field, Shell }

view ComplaintScreen() at "/file" in Shell {
  live me = await Server.account.me()

  <title>"File a complaint"</title>
  <main class="flow narrow">
    <header>
      <hgroup>
        <h1>"File a complaint"</h1>
        <p>"A case officer checks it, and serves it on whoever holds the domain name."</p>
      </hgroup>
    </header>
    // allow(unchecked-edit): the user's name is only a suggestion for a new complaint.
    <form
      class="card full"
      key={1}
      on.submit={
        id = await Server.complaints.file(form)
        router.push("/cases/{id}")
      }
    >
      <Field label="Domain name" name="domain" placeholder="example.com" required autofocus/>
      <div class="columns">
        <Field label="Trademark" name="trademark" required/>
        <Field label="Trademark owner" name="owner" value={@me.name} required/>
      </div>
      <fieldset name="remedy">
        <legend>"What are you asking for?"</legend>
        <label>
          <input type="radio" name="remedy" value="transfer" checked/>"Transfer the name to us"
        </label>
        <label><input type="radio" name="remedy" value="cancellation"/>"Cancel the name"</label>
      </fieldset>
      <div>
        <label>"Grounds" <textarea name="grounds" class="long" required></textarea></label>
        <small class="muted">
          "Say how the name is like your trademark, why the holder has no right to it, and how it's being used in bad faith."
        </small>
      </div>
      <footer>
        <small class="muted">
          "It can't be changed once it's filed. You can add evidence afterward."
        </small>
        <button type="button" on.click={router.push("/")}>"Cancel"</button>
        <button class="primary">"File the complaint"</button>
      </footer>
    </form>
  </main>
}
