// Reading the mail that the server has sent, and holding it up.
import calls
import server/scenarios { Checkpoint, checkpoint, set_peer, wait }

pub fn mail_to(name: Str, since: Checkpoint) -> List<Text> {
  since.outgoing_calls("MAIL {name}@example.com").map(sent => copy sent.body)
}

pub fn subjects_to(name: Str, since: Checkpoint) -> List<Text> {
  mail_to(name, since).map(text => Text(text.lines()[0]))
}

// Keeps the mail relay down during `changes`, and then gives the mail time to be tried again.
pub fn hold_up_mail(changes: fn() fails calls.CallError) -> Checkpoint {
  wait(5s)
  set_peer("smtp", :down, optional: true)
  changes()
  since = checkpoint()
  set_peer("smtp", :ok, optional: true)
  wait(30m)
  since
}
