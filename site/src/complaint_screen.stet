// The form with which a trademark owner starts a case.
import drafts
import editing { Draft }
import router
import /src/account
import /src/complaints { NewComplaint }
import ./layout { Field, Shell }
import ./unsent { HowLongKept }

view ComplaintScreen() at "/file" in Shell {
  live me = await Server.account.me()
  var draft = Draft<NewComplaint>.blank().preset((edit new) => {
    new.owner.set(@me.name)
    new.remedy.set(:transfer)
  })

  <title>"File a complaint"</title>
  <main class="flow narrow">
    <header>
      <hgroup>
        <h1>"File a complaint"</h1>
        <p>"A case officer checks it, and serves it on whoever holds the domain name."</p>
      </hgroup>
    </header>
    <form
      class="card full"
      edits={edit @draft}
      key={1}
      on.submit={
        id = await Server.complaints.file(form)
        router.push("/cases/{id}")
      }
    >
      <Field
        label="Domain name"
        value={edit @draft.domain}
        placeholder="example.com"
        required
        autofocus
      />
      <div class="columns">
        <Field label="Trademark" value={edit @draft.trademark} required/>
        <Field label="Trademark owner" value={edit @draft.owner} required/>
      </div>
      <fieldset>
        <legend>"What are you asking for?"</legend>
        <label>
          <input type="radio" name="remedy" value="transfer" checked={edit @draft.remedy}/>
          "Transfer the name to us"
        </label>
        <label>
          <input type="radio" name="remedy" value="cancellation" checked={edit @draft.remedy}/>
          "Cancel the name"
        </label>
      </fieldset>
      <div>
        <label>
          "Grounds" <textarea value={edit @draft.grounds} class="long" required></textarea>
        </label>
        <small class="muted">
          "Say how the name is like your trademark, why the holder has no right to it, and how it's being used in bad faith."
        </small>
      </div>
      <HowLongKept>" Cancel erases it too."</HowLongKept>
      <drafts.Autosave name="complaint"/>
      <footer>
        <small class="muted">
          "It can't be changed once it's filed. You can add evidence afterward."
        </small>
        <button
          type="button"
          on.click={
            form.reset()
            router.push("/")
          }
        >
          "Cancel"
        </button>
        <button class="primary">"File the complaint"</button>
      </footer>
    </form>
  </main>
}
