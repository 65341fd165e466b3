// The game that's being played, and everything that the player can do to it.
import storage
import ./draw/scene
import ./rules/grid { Patch }
import ./rules/mission { Mission, Site, stars }
import ./rules/narration { Message }
import ./rules/planner
import ./rules/progress { Attempt, Progress }
import ./rules/survey { Survey, Word }
import ./sound
import ./words/words

live saved = storage.slot("shorelines-of-titan", Progress {}, on.outside_change: catch_up())
pub live progress = @saved.value

pub var mission = Mission(@progress.site)
pub var survey = saved_survey()

// The word that's being spelled.
pub var draft = Word()

// What came of the player's last step. It stands in for the draft's preview until the next one.
var notice: Message? = none

pub live status = @survey.status()
pub live shore = @survey.shore()
pub live wanted = @survey.wanted()
pub live message = @notice else narration.preview(@survey, @mission.tides, @draft)

pub live earned_stars = if @status == :complete {
  stars(@survey.played.size, @mission.par)
} else {
  0
}

// The mission's tides are proved right only for surveys of its own chart.
tested claim @survey.chart == @mission.chart
tested claim @draft.all(patch => @shore.has(patch))

// What's shown is what's saved, whichever tab saved it.
tested claim @survey == saved_survey()

// Saved words go through the rules again, so a damaged save can't put the game in a bad state.
fn saved_survey() -> Survey {
  Survey.replay(@mission.chart, @progress.attempt_at(@mission.site).played)
}

// Takes up what another tab has done at this lake.
fn catch_up() {
  latest = saved_survey()
  if latest == @survey { return }
  @survey = latest
  @draft = []
  @notice = narration.changed_elsewhere()
}

// A tab that was frozen may have missed another's save. Then the saved words win over the player's
// step, and this returns false.
fn save() -> ignorable Bool {
  attempt = Attempt { site: @mission.site, played: @survey.played, stars: @earned_stars }
  seen = @progress.attempt_at(attempt.site).played
  is_saved = @saved.change(it => it.record(attempt, seen))
  if not is_saved { catch_up() }
  is_saved
}

// Goes to a lake, and takes up the attempt that was left there.
pub fn visit(site: Site) {
  @mission = Mission(site)
  @saved.change(it => it.site = site)
  @survey = saved_survey()
  clear_draft()
}

pub fn visit_uncharted() { visit(:uncharted(u32(Random.below(1_000_000)))) }

fn set_draft(take word: Word) {
  @draft = word
  @notice = none
}

fn refuse(take reason: Message) {
  @notice = reason
  sound.refuse()
}

fn add_to_draft(patch: Patch) {
  if @draft.size == words.longest {
    refuse(narration.refused(@survey, @draft, :too_long))
  } else {
    sound.pick(@draft.size)
    set_draft(@draft + [patch])
  }
}

// `letter` is one small letter.
pub fn type_letter(letter: Str) {
  if @status != :under_way { return }
  choices = planner.by_preference(@shore, @wanted, @mission.tides)
  match planner.patch_for(@survey.chart, choices, @draft, letter[0]) {
    some(patch) => add_to_draft(patch)
    none => refuse(narration.no_such_letter(@survey, letter))
  }
}

// Adds a patch to the word, or takes it out if it's there already.
pub fn toggle(patch: Patch) {
  if @status != :under_way { return }
  if @draft.has(patch) {
    set_draft(@draft.filter(other => other != patch))
  } else if @shore.has(patch) {
    add_to_draft(patch)
  } else {
    refuse(narration.out_of_reach(@survey, patch))
  }
}

pub fn delete_letter() {
  if not @draft.is_empty() { set_draft(@draft[..@draft.size - 1]) }
}

pub fn clear_draft() { set_draft([]) }

pub fn play_draft() {
  if @draft.is_empty() { return }
  before = @survey
  @survey.play(@draft) catch refusal {
    refuse(narration.refused(@survey, @draft, refusal))
    return
  }

  letter_count = @draft.size
  @draft = []
  @notice = narration.report(before, @survey)
  if not save() { return }

  sound.rain(letter_count * @mission.chart.rainfall, F64(letter_count) / scene.letters_a_second)
  match @status {
    :complete => sound.succeed()
    :lost => sound.lose()
    :under_way => if @wanted != before.wanted() { sound.sample() }
  }
}

// Each call puts one more letter of a useful word in the draft.
pub fn give_hint() {
  if @status != :under_way { return }
  word = planner.suggest(@survey, @mission.tides) else {
    refuse(narration.no_way_to_finish())
    return
  }

  @draft = planner.one_more_letter(word, @draft)
  @notice = narration.hint(@survey, word, @draft)
}

// Takes back the last word and its rain.
pub fn undo() {
  if not @survey.played.is_empty() { rewind_to(@survey.played.size - 1) }
}

pub fn restart() { rewind_to(0) }

fn rewind_to(word_count: Size) {
  @survey = Survey.replay(@mission.chart, @survey.played[..word_count])
  clear_draft()
  save()
}
