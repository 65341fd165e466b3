// What the page says about a dam, while its patch is being chosen and once its step is taken.
import ../forecast { Tide }
import ../grid { Patch }
import ../risks { out_of_reach }
import ../survey { DamRefusal, Survey }
import ./about_patches
import ./about_survey
import ./message { Message, capitals, list_letters }

const nothing_to_choose = "No dam is left, and none can be taken down."

// All that's said while a dam's patch is being chosen. The tides are as they'd be with that dam
// built, or taken down.
pub fn messages(survey: Survey, tides: [Tide], chosen: Patch?, notice: Message?) -> List<Message> {
  claim if notice is some(told) { result.has(told) }

  // No refusal hides the warning.
  claim if chosen is some(patch) and not out_of_reach(survey, tides).is_empty() {
    result.has(warning(survey, patch, out_of_reach(survey, tides)))
  }

  patch = chosen else return [notice else prompt(survey)]
  unreached = out_of_reach(survey, tides)

  // First comes a refusal, or else the heights. A new dam's are left out when there's a warning.
  gives_heights = unreached.is_empty() or survey.has_dam(patch)
  var shown = List<Message>()
  if notice is some(told) {
    shown.push(told)
  } else if gives_heights {
    shown.push(heights(survey, patch))
  }

  if not unreached.is_empty() { shown.push(warning(survey, patch, unreached)) }
  shown
}

fn prompt(survey: Survey) -> Message {
  text = match survey.dam_shortage() {
    none => "Choose a pale patch for the dam. Each shows its height."
    some(:one_can_come_down) => "Choose a dam to take down."
    some(:none_can_come_down) => nothing_to_choose
  }

  Message { text }
}

fn heights(survey: Survey, patch: Patch) -> Message {
  letter = capitals(survey, [patch])
  change = "from {survey.land.ground[patch]} to {survey.height_after_choosing(patch)}"
  if survey.has_dam(patch) {
    return Message { text: "This {letter} would go back {change}." }
  }

  Message { text: "A dam would raise this {letter} {change}." }
}

fn warning(survey: Survey, chosen: Patch, patches: [Patch]) -> Message {
  cause = if survey.has_dam(chosen) { "Taking this dam down" } else { "This dam" }
  Message { text: "{cause} would leave {list_letters(survey, patches)} out of reach!", tone: :bad }
}

pub fn refused(survey: Survey, patch: Patch, refusal: DamRefusal) -> Message {
  text = match refusal {
    :ended => about_survey.ended
    :off_shore => return about_patches.off_shore(survey, patch)
    :none_left(:one_can_come_down) => "Take a dam down first."
    :none_left(:none_can_come_down) => nothing_to_choose
    :unsampled => "That {capitals(survey, [patch])} has to be sampled first."
    :holding_back => "That dam is holding back the lake."
  }

  Message { text, tone: :bad }
}

pub fn no_patch_chosen(survey: Survey) -> Message {
  text = match survey.dam_shortage() {
    none | some(:one_can_come_down) => "Choose a patch for the dam first."
    some(:none_can_come_down) => nothing_to_choose
  }

  Message { text, tone: :bad }
}

// Says what came of choosing a patch, given the survey after it.
pub fn report(survey: Survey, patch: Patch) -> Message {
  deed = if survey.has_dam(patch) { "Built a dam on" } else { "Took the dam off" }
  letter = capitals(survey, [patch])
  Message { text: "{deed} {letter}. Its height is now {survey.land.ground[patch]}." }
}
