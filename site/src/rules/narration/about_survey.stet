// What the page says about a survey as a whole.
import ../survey { Survey }
import ./message { Message }

pub const ended = "This survey is over."

pub fn changed_elsewhere(before: Survey, after: Survey) -> Message {
  changed = if before.played == after.played { "dams" } else { "words" }
  Message { text: "Another tab has changed this lake's {changed}." }
}

// Says what a restart would take away.
pub fn restart_cost(survey: Survey) -> Text {
  played = "{survey.played.size.with_noun("word", "words")} that you've played"
  built = "{survey.dams_built().with_noun("dam", "dams")} that you've built"
  if survey.dams_built() == 0 { return "The {played} here will go." }
  if survey.played.is_empty() { return "The {built} here will go." }
  "The {played} and the {built} here will go."
}
