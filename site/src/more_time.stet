// A button that opens a dialog in which the officer moves a deadline later.
import widgets/dialog

// `field` is the `DeadlineField`, and is given the time at which the dialog was opened.
pub view MoreTimeButton(
  label: Str,
  dialog_label: Str,
  title: Str,
  detail: Str,
  accept: Str,
  field: view(Moment),
  on.move: Moment,
) {
  var opened_at: Moment? = none

  fn move(deadline: Moment) {
    await on.move(deadline)
    @opened_at = none
  }

  <button on.click={@opened_at = Clock.now()}>{label}</button>
  if @opened_at is some(opened_at) {
    <dialog.Dialog aria-label={dialog_label} on.close={@opened_at = none}>
      // allow(unchecked-edit): the server only accepts a time that's later than the saved one.
      <form key={title} on.submit={await move(form)}>
        <hgroup><h2>{title}</h2><p>{detail}</p></hgroup>
        field(opened_at)
        <footer>
          <button type="button" on.click={@opened_at = none}>"Cancel"</button>
          <button class="primary">{accept}</button>
        </footer>
      </form>
    </dialog.Dialog>
  }
}
