// Says what becomes of a long paper that hasn't been sent, beside a form with `drafts.Autosave`.
// The 30 days are a session's lifetime, and the erasing is asked for in app.stet.
pub view HowLongKept(children: view()) {
  <small class="muted">
    "Until you send this, it's kept in this browser, for 30 days from when you signed in. It's erased sooner if you sign out or are signed out, someone else signs in here, or the browser's data is cleared."
    children()
  </small>
}
