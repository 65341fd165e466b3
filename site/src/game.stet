// The game that's being played, and everything that the player can do to it.
import ./rules/grid { Patch }
import ./rules/mission { Mission }
import ./rules/narration { Message }
import ./rules/planner
import ./rules/survey { Survey, Word }
import ./words/words

pub var mission = Mission(:charted(0))
pub var survey = Survey(@mission.chart)

// The word that's being spelled.
pub var draft = Word()

// What came of the player's last step. It stands in for the draft's preview until the next one.
var notice: Message? = none

pub live status = @survey.status()
pub live shore = @survey.shore()
pub live wanted = @survey.wanted()
pub live message = @notice else narration.preview(@survey, @mission.tides, @draft)

fn set_draft(take word: Word) {
  @draft = word
  @notice = none
}

fn add_to_draft(patch: Patch) {
  if @draft.size == words.longest {
    @notice = narration.refused(@survey, @draft, :too_long)
  } else {
    set_draft(@draft + [patch])
  }
}

// `letter` is one small letter.
pub fn type_letter(letter: Str) {
  if @status != :under_way { return }
  choices = planner.by_preference(@shore, @wanted, @mission.tides)
  match planner.patch_for(@survey.chart, choices, @draft, letter[0]) {
    some(patch) => add_to_draft(patch)
    none => @notice = narration.no_such_letter(@survey, letter)
  }
}

// Adds a patch to the word, or takes it out if it's there already.
pub fn toggle(patch: Patch) {
  if @status != :under_way { return }
  if @draft.has(patch) {
    set_draft(@draft.filter(other => other != patch))
  } else if @shore.has(patch) {
    add_to_draft(patch)
  } else {
    @notice = narration.out_of_reach(@survey, patch)
  }
}

pub fn delete_letter() {
  if not @draft.is_empty() { set_draft(@draft[..@draft.size - 1]) }
}

pub fn clear_draft() { set_draft([]) }

pub fn play_draft() {
  if @draft.is_empty() { return }
  before = @survey
  @survey.play(@draft) catch refusal {
    @notice = narration.refused(@survey, @draft, refusal)
    return
  }

  @draft = []
  @notice = narration.report(before, @survey)
}

// Takes back the last word and its rain.
pub fn undo() {
  if not @survey.played.is_empty() { rewind_to(@survey.played.size - 1) }
}

pub fn restart() { rewind_to(0) }

fn rewind_to(word_count: Size) {
  @survey = Survey.replay(@mission.chart, @survey.played[..word_count])
  clear_draft()
}
