// What the page says about one patch, in a refusal, the tide chart or a readout.
import ../forecast { Tide }
import ../grid { Patch }
import ../survey { Survey }
import ./message { Message, capitals }

// Says why a patch that isn't on the shore can't be used.
pub fn off_shore(survey: Survey, patch: Patch) -> Message {
  reason = if survey.land.is_wet(patch) {
    "has gone under"
  } else {
    "doesn't touch the probe's lake"
  }

  Message { text: "That {capitals(survey, [patch])} {reason}.", tone: :bad }
}

// Says how a marked patch stands. The numbers are of letters still to be spelled.
pub fn outlook(survey: Survey, patch: Patch, tide: Tide) -> Text {
  if survey.played.first_where(word => word.has(patch)) is some(word) {
    return "Sampled in {capitals(survey, word)}"
  }

  if survey.land.is_wet(patch) { "Lost under the lake" } else { countdown(survey, tide) }
}

fn countdown(survey: Survey, tide: Tide) -> Text {
  now = survey.letters_spelled()
  start = if tide.length() == 0 {
    "Never reached"
  } else if tide.opens <= now {
    "On the shore"
  } else {
    "Reached in {tide.opens - now}"
  }

  "{start} · under in {tide.letters_left(now)}"
}

// Describes any patch, for someone who points at it. It may be the one that's chosen for a dam.
pub fn describe(survey: Survey, patch: Patch, tide: Tide, is_chosen: Bool) -> Text {
  state = if survey.land.is_wet(patch) {
    "Under a depth of {survey.land.depth[patch]}"
  } else {
    countdown(survey, tide)
  }

  var ground = "Height {survey.land.ground[patch]}"
  if survey.has_dam(patch) { ground = "Dam · {ground}" }
  if is_chosen { ground.add(", to be {survey.height_after_choosing(patch)}") }
  "{capitals(survey, [patch])} · {ground} · {state}"
}
