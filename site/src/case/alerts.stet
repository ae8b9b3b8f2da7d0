// What stands in the way of a case, for the officer who can deal with it.
import /src/warnings { Warning }

fn sentence(warning: Warning) -> Text {
  match warning {
    :needs_new_officer => "This case needs a new officer, since its own has left the desk."
    :holder_not_mailed => "The mail that serves the holder hasn't gone yet."
    :holder_not_joined => "The holder hasn't joined yet."
    :complainant_disabled => "The complainant's account is disabled, so they can't sign in."
    :holder_disabled => "The holder's account is disabled, so they can't sign in."
    :panelist_disabled(name) => "{name}'s account is disabled, so they can't sign in."
  }
}

pub view Warnings(shown: List<Warning>) {
  if shown.is_empty() { return }
  <div class="stack warnings">
    for text in shown.map(sentence) { <div class="alert warning">{text}</div> }
  </div>
}
