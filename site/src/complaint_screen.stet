// The form with which a trademark owner starts a case.
import router
import ../../src/account
import ../../src/complaints
import ./layout { Field, Layout }

view ComplaintScreen() at "/file" in Layout {
  live name = await Server.account.my_name()

  <title>"File a complaint"</title>
  <header>
    <hgroup>
      <h1>"File a complaint"</h1>
      <p>"A case officer checks it, and serves it on whoever holds the domain name."</p>
    </hgroup>
  </header>
  <form
    class="card"
    key={1}
    on.submit={
      _ = await Server.complaints.file(form)
      router.push("/")
    }
  >
    <Field label="Domain name" name="domain" placeholder="example.com" required autofocus/>
    <div class="columns">
      <Field label="Trademark" name="trademark" required/>
      <Field label="Trademark owner" name="owner" value={@name} required/>
    </div>
    <fieldset name="remedy">
      <legend>"What are you asking for?"</legend>
      <label>
        <input type="radio" name="remedy" value="transfer" checked/>"Transfer the name to us"
      </label>
      <label><input type="radio" name="remedy" value="cancellation"/>"Cancel the name"</label>
    </fieldset>
    <div>
      <label>"Grounds" <textarea name="grounds" rows="8" required></textarea></label>
      <small class="muted">
        "Say how the name is like your trademark, why the holder has no right to it, and how it's being used in bad faith."
      </small>
    </div>
    <footer>
      <button class="primary">"File the complaint"</button>
      <button type="button" on.click={router.push("/")}>"Cancel"</button>
      <small class="muted">"It can't be changed once it's filed."</small>
    </footer>
  </form>
}
