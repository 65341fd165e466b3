// What the page says about a word or a dam, before and after its step is taken.
import ../words/words
import ./draft { Draft }
import ./forecast { Tide }
import ./grid { Patch }
import ./survey { DamRefusal, Refusal, Survey }

pub type Tone = plain | good | bad
pub data Message { text: Text, tone: Tone = :plain }

pub fn capitals(survey: Survey, patches: [Patch]) -> Text {
  survey.chart.spell(patches).upper_ascii()
}

// Lists the patches' letters as in "A, B and C".
pub fn list_letters(survey: Survey, patches: [Patch]) -> Text {
  letters = patches.map(patch => capitals(survey, [patch]))
  last = letters.last() else return ""
  if letters.size == 1 { last } else { "{letters[..letters.size - 1].join(", ")} and {last}" }
}

pub fn refused(survey: Survey, word: [Patch], refusal: Refusal) -> Message {
  text = match refusal {
    :ended => "This survey is over."
    :off_shore => "Only letters on the shore can be used."
    :patch_reused => "A word can use each patch only once."
    :too_short => "A word needs at least {words.shortest} letters."
    :too_long => "A word can have at most {words.longest} letters."
    :unknown => "{capitals(survey, word)} isn't in the word list."
    :repeated => "You've already played {capitals(survey, word)}."
  }

  Message { text, tone: :bad }
}

// Says why a typed letter is missing.
fn no_such_letter(survey: Survey, letter: Char) -> Message {
  capital = letter.upper_ascii()
  text = if survey.chart.spell(survey.shore()).contains("{letter}") {
    "You've used every {capital} on the shore."
  } else {
    "There's no {capital} on the shore."
  }

  Message { text, tone: :bad }
}

// Says why a patch that isn't on the shore can't be used.
pub fn off_shore(survey: Survey, patch: Patch) -> Message {
  reason = if survey.land.is_wet(patch) {
    "has gone under"
  } else {
    "doesn't touch the probe's lake"
  }

  Message { text: "That {capitals(survey, [patch])} {reason}.", tone: :bad }
}

const nothing_to_choose = "No dam is left, and none can be taken down."

pub fn dam_refused(survey: Survey, patch: Patch, refusal: DamRefusal) -> Message {
  text = match refusal {
    :ended => return refused(survey, [], :ended)
    :off_shore => return off_shore(survey, patch)
    :none_left(:one_can_come_down) => "Take a dam down first."
    :none_left(:none_can_come_down) => nothing_to_choose
    :unsampled => "That {capitals(survey, [patch])} has to be sampled first."
    :holding_back => "That dam is holding back the lake."
  }

  Message { text, tone: :bad }
}

pub fn no_patch_chosen(survey: Survey) -> Message {
  text = match survey.dam_shortage() {
    none | some(:one_can_come_down) => "Choose a patch for the dam first."
    some(:none_can_come_down) => nothing_to_choose
  }

  Message { text, tone: :bad }
}

// Points the player at the marked letter that goes under next.
fn prompt(survey: Survey, tides: [Tide]) -> Message {
  patch = survey.wanted().min_by(patch => tides[patch].closes) else return Message { text: "" }
  letter = capitals(survey, [patch])
  advice = if tides[patch].is_open(survey.letters_spelled()) {
    "Use the pink {letter} before it goes under."
  } else if out_of_reach(survey, tides).has(patch) {
    "As things stand, no word can reach the pink {letter}."
  } else {
    "Rain will bring the shore to the pink {letter}."
  }

  Message { text: "Spell a word with the pale letters. {advice}" }
}

pub fn hint(survey: Survey, word: [Patch], shown: [Patch]) -> Message {
  if shown.size == word.size { return Message { text: "Try {capitals(survey, word)}." } }
  Message { text: "Try a word of {word.size} letters that starts with {capitals(survey, shown)}." }
}

pub fn no_way_to_finish() -> Message {
  Message { text: "The probe can't find a way to finish from here. Try Undo.", tone: :bad }
}

pub fn changed_elsewhere(before: Survey, after: Survey) -> Message {
  changed = if before.played == after.played { "dams" } else { "words" }
  Message { text: "Another tab has changed this lake's {changed}." }
}

// Says what a restart would take away.
pub fn restart_cost(survey: Survey) -> Text {
  played = "{survey.played.size.with_noun("word", "words")} that you've played"
  built = "{survey.dams_built().with_noun("dam", "dams")} that you've built"
  if survey.dams_built() == 0 { return "The {played} here will go." }
  if survey.played.is_empty() { return "The {built} here will go." }
  "The {played} and the {built} here will go."
}

// `after` is what comes of playing the word, and the tides are the forecast that stood before it.
spec fn comes_of(after: Survey, before: Survey, word: [Patch], tides: [Tide]) -> Bool {
  after.chart == before.chart
    and after.played == before.played + [word]
    and after.steps == before.steps + [:word(word)]
    and forecast.hold_for(tides, before)
}

spec fn is_lost(state: Survey, patch: Patch) -> Bool {
  state.chart.marked.has(patch)
    and state.land.depth[patch] > 0
    and survey.is_unsampled(state.played, patch)
}

// The marked patches that a word's rain would drown unsampled.
fn endangered(survey: Survey, tides: [Tide], word: [Patch]) -> List<Patch> {
  claim every after: Survey {
    if comes_of(after, survey, word, tides) {
      every patch: Patch { result.has(patch) == is_lost(after, patch) }
    }
  }

  letters = survey.letters_spelled() + word.size
  prove every after: Survey {
    if comes_of(after, survey, word, tides) {
      every patch in 0..tides.size {
        (after.land.depth[patch] > 0) == (tides[patch].closes <= letters)
      }
    }
  } by {
    forecast.tides_come_true(tides, survey, after)
  }

  survey.wanted().filter(patch => not word.has(patch) and tides[patch].closes <= letters)
}

// Says what a word would do, while it's being spelled.
fn preview(survey: Survey, tides: [Tide], word: [Patch]) -> Message {
  // A word that can be played gets a warning exactly when it would lose the survey.
  claim every after: Survey {
    if comes_of(after, survey, word, tides) and survey.refusal(word) is none {
      (result.tone == :bad) == (after.status() == :lost)
    }
  }

  if word.is_empty() { return prompt(survey, tides) }

  rain = "{word.size * survey.chart.rainfall} units of rain"
  if survey.refusal(word) is some(refusal) {
    if refusal == :repeated { return refused(survey, word, refusal) }
    return Message { text: "Not a word yet. So far, {rain}." }
  }

  text = capitals(survey, word)
  lost = endangered(survey, tides, word)
  if not lost.is_empty() {
    return Message {
      text: "{text} would drown {list_letters(survey, lost)} unsampled!",
      tone: :bad,
    }
  }

  samples = word.filter(patch => survey.wanted().has(patch))
  if samples.is_empty() { return Message { text: "{text} brings {rain}." } }
  Message {
    text: "{text} samples {list_letters(survey, samples)}, and brings {rain}.",
    tone: :good,
  }
}

// All that's said while a word is being spelled. The notice is what came of the player's last step.
// It takes the place of a preview, but not of a warning or of the reason that a letter is missing.
pub fn messages(survey: Survey, tides: [Tide], draft: Draft, notice: Message?) -> List<Message> {
  claim if notice is some(told) { result.has(told) }
  claim if draft.first_missing() is some(letter) { result.has(no_such_letter(survey, letter)) }

  // No notice hides the warning of a word that would lose the survey.
  claim every after: Survey {
    if draft.word() is some(word) and comes_of(after, survey, word, tides) {
      if survey.refusal(word) is none and after.status() == :lost {
        result.any(shown => shown == preview(survey, tides, word) and shown.tone == :bad)
      }
    }
  }

  if draft.first_missing() is some(letter) { return below(notice, no_such_letter(survey, letter)) }
  word = draft.beginning()
  previewed = preview(survey, tides, word)
  is_warning = previewed.tone == :bad and survey.refusal(word) is none
  if is_warning { below(notice, previewed) } else { [notice else previewed] }
}

// The unsampled marked patches that are never on the shore when a word begins.
fn out_of_reach(survey: Survey, tides: [Tide]) -> List<Patch> {
  claim every patch: Patch {
    result.has(patch)
      == (survey.wanted().has(patch) and not tides[patch].is_usable(survey.letters_spelled()))
  }

  // Nobody is warned of a letter that more words could still reach.
  claim every dammed: Survey {
    every later: Survey {
      if dammed.played == survey.played
          and forecast.hold_for(tides, dammed)
          and later.follows(dammed) {
        if later.shore() returns shore {
          every patch in result { not shore.has(patch) }
        }
      }
    }
  }

  now = survey.letters_spelled()
  survey.wanted().filter(patch => tides[patch].is_out_of_reach(now))
}

fn dam_warning(survey: Survey, chosen: Patch, patches: [Patch]) -> Message {
  cause = if survey.has_dam(chosen) { "Taking this dam down" } else { "This dam" }
  Message { text: "{cause} would leave {list_letters(survey, patches)} out of reach!", tone: :bad }
}

fn dam_prompt(survey: Survey) -> Message {
  text = match survey.dam_shortage() {
    none => "Choose a pale patch for the dam. Each shows its height."
    some(:one_can_come_down) => "Choose a dam to take down."
    some(:none_can_come_down) => nothing_to_choose
  }

  Message { text }
}

// All that's said while a dam's patch is being chosen. The tides are as they'd be with that dam
// built, or taken down.
pub fn dam_messages(
  survey: Survey,
  tides: [Tide],
  chosen: Patch?,
  notice: Message?,
) -> List<Message> {
  claim if notice is some(told) { result.has(told) }

  // No refusal hides the warning.
  claim if chosen is some(patch) and not out_of_reach(survey, tides).is_empty() {
    result.has(dam_warning(survey, patch, out_of_reach(survey, tides)))
  }

  patch = chosen else return [notice else dam_prompt(survey)]
  first = notice else dam_heights(survey, patch)
  unreached = out_of_reach(survey, tides)
  if unreached.is_empty() { return [first] }

  // The warning takes the place of a new dam's heights, but not of those of one that's to go.
  warning = dam_warning(survey, patch, unreached)
  if survey.has_dam(patch) { [first, warning] } else { below(notice, warning) }
}

fn dam_heights(survey: Survey, patch: Patch) -> Message {
  letter = capitals(survey, [patch])
  heights = "from {survey.land.ground[patch]} to {survey.height_after_choosing(patch)}"
  if survey.has_dam(patch) {
    return Message { text: "This {letter} would go back {heights}." }
  }

  Message { text: "A dam would raise this {letter} {heights}." }
}

// Says what came of choosing a patch, given the survey after it.
pub fn dam_report(survey: Survey, patch: Patch) -> Message {
  deed = if survey.has_dam(patch) { "Built a dam on" } else { "Took the dam off" }
  letter = capitals(survey, [patch])
  Message { text: "{deed} {letter}. Its height is now {survey.land.ground[patch]}." }
}

fn below(notice: Message?, message: Message) -> List<Message> {
  if notice is some(told) { [told, message] } else { [message] }
}

// Says what a word did, given the survey before it and after it.
pub fn report(before: Survey, after: Survey) -> Message {
  samples = before.wanted().filter(patch => after.is_sampled(patch))
  drowned = before.shore().count(patch => after.land.is_wet(patch))
  reached = after.shore().count(patch => not before.shore().has(patch))
  var sentences = List<Text>()
  if not samples.is_empty() { sentences.push("Sampled {list_letters(after, samples)}.") }
  if overflow(before, after) is some(sentence) { sentences.push(sentence) }
  sentences.push(
    if drowned + reached == 0 {
      "The shoreline held."
    } else {
      "The shore lost {drowned.with_noun("letter", "letters")} and gained {reached}."
    }
  )
  Message { text: sentences.join(" "), tone: if samples.is_empty() { :plain } else { :good } }
}

fn overflow(before: Survey, after: Survey) -> Str? {
  (old_lake, lake) = (before.land.lake(before.chart.probe), after.land.lake(after.chart.probe))
  if lake.any(patch => before.land.is_wet(patch) and not old_lake.has(patch)) {
    return "The lakes merged."
  }

  filled = after.land.patches_where(patch => after.land.depth[patch] > before.land.depth[patch])
  if filled.all(patch => lake.has(patch)) { none } else { "The lake spilled over." }
}

// Says how a marked patch stands. The numbers are of letters still to be spelled.
pub fn outlook(survey: Survey, patch: Patch, tide: Tide) -> Text {
  if survey.played.first_where(word => word.has(patch)) is some(word) {
    return "Sampled in {capitals(survey, word)}"
  }

  if survey.land.is_wet(patch) { "Lost under the lake" } else { countdown(survey, tide) }
}

fn countdown(survey: Survey, tide: Tide) -> Text {
  now = survey.letters_spelled()
  start = if tide.length() == 0 {
    "Never reached"
  } else if tide.opens <= now {
    "On the shore"
  } else {
    "Reached in {tide.opens - now}"
  }

  "{start} · under in {tide.letters_left(now)}"
}

// Describes any patch, for someone who points at it. It may be the one that's chosen for a dam.
pub fn describe(survey: Survey, patch: Patch, tide: Tide, is_chosen: Bool) -> Text {
  state = if survey.land.is_wet(patch) {
    "Under a depth of {survey.land.depth[patch]}"
  } else {
    countdown(survey, tide)
  }

  var ground = "Height {survey.land.ground[patch]}"
  if survey.has_dam(patch) { ground = "Dam · {ground}" }
  if is_chosen { ground.add(", to be {survey.height_after_choosing(patch)}") }
  "{capitals(survey, [patch])} · {ground} · {state}"
}
