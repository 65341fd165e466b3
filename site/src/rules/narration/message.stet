// What the page tells the player, and the pieces that its wording shares.
import ../grid { Patch }
import ../survey { Survey }

pub type Tone = plain | good | bad
pub data Message { text: Text, tone: Tone = :plain }

pub fn capitals(survey: Survey, patches: [Patch]) -> Text {
  survey.chart.spell(patches).upper_ascii()
}

// Lists the patches' letters as in "A, B and C".
pub fn list_letters(survey: Survey, patches: [Patch]) -> Text {
  letters = patches.map(patch => capitals(survey, [patch]))
  last = letters.last() else return ""
  if letters.size == 1 { last } else { "{letters[..letters.size - 1].join(", ")} and {last}" }
}
