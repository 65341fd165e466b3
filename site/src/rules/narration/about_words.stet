// What the page says about a word, while it's being spelled and once it's played.
import ../../words/words
import ../draft { Draft }
import ../forecast { Tide }
import ../grid { Patch }
import ../risks { comes_of, endangered, out_of_reach }
import ../survey { Refusal, Survey }
import ./about_survey
import ./message { Message, capitals, list_letters }

// All that's said while a word is being spelled. The notice is what came of the player's last step.
// It takes the place of a preview, but not of a warning or of the reason that a letter is missing.
pub fn messages(survey: Survey, tides: [Tide], draft: Draft, notice: Message?) -> List<Message> {
  claim if notice is some(told) { result.has(told) }
  claim if draft.first_missing() is some(letter) { result.has(no_such_letter(survey, letter)) }

  // No notice hides the warning of a word that would lose the survey.
  claim every after: Survey {
    if draft.word() is some(word) and comes_of(after, survey, word, tides) {
      if survey.refusal(word) is none and after.status() == :lost {
        result.any(shown => shown == preview(survey, tides, word) and shown.tone == :bad)
      }
    }
  }

  if draft.first_missing() is some(letter) { return below(notice, no_such_letter(survey, letter)) }
  word = draft.beginning()
  previewed = preview(survey, tides, word)
  is_warning = previewed.tone == :bad and survey.refusal(word) is none
  if is_warning { below(notice, previewed) } else { [notice else previewed] }
}

fn below(notice: Message?, message: Message) -> List<Message> {
  if notice is some(told) { [told, message] } else { [message] }
}

// Points the player at the marked letter that goes under next.
fn prompt(survey: Survey, tides: [Tide]) -> Message {
  patch = survey.wanted().min_by(patch => tides[patch].closes) else return Message { text: "" }
  letter = capitals(survey, [patch])
  advice = if tides[patch].is_open(survey.letters_spelled()) {
    "Use the pink {letter} before it goes under."
  } else if out_of_reach(survey, tides).has(patch) {
    "As things stand, no word can reach the pink {letter}."
  } else {
    "Rain will bring the shore to the pink {letter}."
  }

  Message { text: "Spell a word with the pale letters. {advice}" }
}

// Says what a word would do, while it's being spelled.
fn preview(survey: Survey, tides: [Tide], word: [Patch]) -> Message {
  // A word that can be played gets a warning exactly when it would lose the survey.
  claim every after: Survey {
    if comes_of(after, survey, word, tides) and survey.refusal(word) is none {
      (result.tone == :bad) == (after.status() == :lost)
    }
  }

  if word.is_empty() { return prompt(survey, tides) }

  rain = "{word.size * survey.chart.rainfall} units of rain"
  if survey.refusal(word) is some(refusal) {
    if refusal == :repeated { return refused(survey, word, refusal) }
    return Message { text: "Not a word yet. So far, {rain}." }
  }

  text = capitals(survey, word)
  lost = endangered(survey, tides, word)
  if not lost.is_empty() {
    return Message {
      text: "{text} would drown {list_letters(survey, lost)} unsampled!",
      tone: :bad,
    }
  }

  samples = word.filter(patch => survey.wanted().has(patch))
  if samples.is_empty() { return Message { text: "{text} brings {rain}." } }
  Message {
    text: "{text} samples {list_letters(survey, samples)}, and brings {rain}.",
    tone: :good,
  }
}

// Says why a typed letter is missing.
fn no_such_letter(survey: Survey, letter: Char) -> Message {
  capital = letter.upper_ascii()
  text = if survey.chart.spell(survey.shore()).contains("{letter}") {
    "You've used every {capital} on the shore."
  } else {
    "There's no {capital} on the shore."
  }

  Message { text, tone: :bad }
}

pub fn refused(survey: Survey, word: [Patch], refusal: Refusal) -> Message {
  text = match refusal {
    :ended => about_survey.ended
    :off_shore => "Only letters on the shore can be used."
    :patch_reused => "A word can use each patch only once."
    :too_short => "A word needs at least {words.shortest} letters."
    :too_long => "A word can have at most {words.longest} letters."
    :unknown => "{capitals(survey, word)} isn't in the word list."
    :repeated => "You've already played {capitals(survey, word)}."
  }

  Message { text, tone: :bad }
}

pub fn hint(survey: Survey, word: [Patch], shown: [Patch]) -> Message {
  if shown.size == word.size { return Message { text: "Try {capitals(survey, word)}." } }
  Message { text: "Try a word of {word.size} letters that starts with {capitals(survey, shown)}." }
}

pub fn no_way_to_finish() -> Message {
  Message { text: "The probe can't find a way to finish from here. Try Undo.", tone: :bad }
}

// Says what a word did, given the survey before it and after it.
pub fn report(before: Survey, after: Survey) -> Message {
  samples = before.wanted().filter(patch => after.is_sampled(patch))
  drowned = before.shore().count(patch => after.land.is_wet(patch))
  reached = after.shore().count(patch => not before.shore().has(patch))
  var sentences = List<Text>()
  if not samples.is_empty() { sentences.push("Sampled {list_letters(after, samples)}.") }
  if overflow(before, after) is some(sentence) { sentences.push(sentence) }
  sentences.push(
    if drowned + reached == 0 {
      "The shoreline held."
    } else {
      "The shore lost {drowned.with_noun("letter", "letters")} and gained {reached}."
    }
  )
  Message { text: sentences.join(" "), tone: if samples.is_empty() { :plain } else { :good } }
}

fn overflow(before: Survey, after: Survey) -> Str? {
  (old_lake, lake) = (before.land.lake(before.chart.probe), after.land.lake(after.chart.probe))
  if lake.any(patch => before.land.is_wet(patch) and not old_lake.has(patch)) {
    return "The lakes merged."
  }

  filled = after.land.patches_where(patch => after.land.depth[patch] > before.land.depth[patch])
  if filled.all(patch => lake.has(patch)) { none } else { "The lake spilled over." }
}
