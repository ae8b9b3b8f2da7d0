// Asks for the reason that goes with a conflict, a refusal or a withdrawal.
import widgets/dialog
import /src/records { Reason }

pub view ReasonDialog(
  title: Str,
  detail: Str,
  accept: Str = "Record it",
  on.close,
  on.record: Reason,
) {
  fn record(reason: Reason) {
    await on.record(reason)
    on.close()
  }

  <dialog.Dialog aria-label={title} on.close={on.close()}>
    <form key={title} on.submit={await record(form)}>
      <hgroup><h2>{title}</h2><p>{detail}</p></hgroup>
      <div><label>"Reason" <textarea name="reason" required autofocus></textarea></label></div>
      <footer>
        <button type="button" on.click={on.close()}>"Cancel"</button>
        <button class="primary">{accept}</button>
      </footer>
    </form>
  </dialog.Dialog>
}
