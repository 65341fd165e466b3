// The game that's being played, and everything that the player can do to it.
import ./draw/scene
import ./rules/draft { Draft, Slot }
import ./rules/grid { Patch }
import ./rules/mission { Mission, Site }
import ./rules/narration/about_dams
import ./rules/narration/about_patches
import ./rules/narration/about_survey
import ./rules/narration/about_words
import ./rules/narration/message { Message }
import ./rules/planner
import ./rules/progress { Attempt }
import ./rules/survey { Survey }
import ./saving
import ./sound
import ./words/words

pub live save = saving.save_file(on.outside_change: catch_up())
pub var mission = Mission(@save.progress.site)
pub var survey = saved_survey()

// The word that's being spelled.
pub var draft = Draft([])

// Choosing where a dam goes, or which comes down, takes the place of spelling.
type Choosing = off | open | at(Patch)
var choosing = Choosing.off
pub live is_choosing = @choosing != :off
pub live chosen: Patch? = if @choosing is :at(patch) { patch } else { none }
pub live is_taking_down = @chosen is some(patch) and @survey.has_dam(patch)

// What came of the player's last step. It's shown until the next one.
var notice: Message? = none

pub live status = @survey.status()
pub live shore = @survey.shore()
pub live wanted = @survey.wanted()

// While a patch is chosen, these are the tides of the very survey that its step would give.
pub live tides =
  @mission.tides_for(if @chosen is some(patch) { @survey.after_choosing(patch) } else { @survey })

pub live choosable = if @is_choosing { @survey.choosable() } else { [] }

pub live can_start_dam =
  @status == :under_way and (@survey.dams_left() > 0 or @survey.has_dry_dam())

pub live messages = if @is_choosing {
  about_dams.messages(@survey, @tides, @chosen, @notice)
} else {
  about_words.messages(@survey, @tides, @draft, @notice)
}

pub live earned_stars = @mission.stars_for(@survey)

// The mission's tides are proved right only for surveys of its own chart.
tested claim @survey.chart == @mission.chart
tested claim @draft.patches().all(patch => @shore.has(patch))
tested claim if @is_choosing { @draft.is_empty() and @can_start_dam }
tested claim if @chosen is some(patch) { @choosable.has(patch) }

// A letter is missing only while every patch of the shore that has it is in use.
tested claim every patch in @shore {
  @draft.patches().has(patch) or not @draft.slots.has(:missing(Char(@survey.chart.letters[patch])))
}

// Whatever the player did last, they're warned of a word that would lose the survey.
tested claim if @status == :under_way and @draft.word() is some(word) {
  after = Survey.replay(@mission.chart, @survey.steps + [:word(word)])
  (after.status() == :lost) == @messages.any(it => it.text.ends_with("unsampled!"))
}

// What's shown is what's saved, whichever tab saved it.
tested claim @survey == saved_survey()

// Saved steps go through the rules again, so a damaged save can't put the game in a bad state.
fn saved_survey() -> Survey {
  Survey.replay(@mission.chart, @save.progress.attempt_at(@mission.site).steps())
}

// Takes up what another tab has done at this lake.
fn catch_up() {
  latest = saved_survey()
  if latest == @survey { return }
  cancel()
  @notice = about_survey.changed_elsewhere(@survey, latest)
  @survey = latest
}

// Every change that the player makes to the survey goes through here. It's saved first, and then
// shown with its report. Returns false if another tab got there first, whose steps then win.
fn move_to(take next: Survey, take report: Message?) -> ignorable Bool {
  is_recorded = @save.record(Attempt(@mission.site, next.steps, @mission.stars_for(next)))
  cancel()
  @survey = next
  @notice = report
  if not is_recorded { catch_up() }
  is_recorded
}

// Goes to a lake, and takes up the attempt that was left there.
pub fn visit(site: Site) {
  @mission = Mission(site)
  @save.visit(site)
  @survey = saved_survey()
  cancel()
}

pub fn visit_uncharted() { visit(:uncharted(u32(Random.below(1_000_000)))) }

fn refuse(take reason: Message) {
  @notice = reason
  sound.refuse()
}

fn add_to_draft(slot: Slot) {
  if @draft.size() == words.longest {
    refuse(about_words.refused(@survey, @draft.patches(), :too_long))
    return
  }

  if slot is :missing(_) { sound.refuse() } else { sound.pick(@draft.size()) }
  @draft.add(slot)
  @notice = none
}

// As on a chart, the letters A to Z are small.
pub fn type_letter(letter: Char) {
  if @status != :under_way or @is_choosing { return }
  choices = planner.by_preference(@shore, @wanted, @tides)
  add_to_draft(@draft.slot_for(@survey.chart, choices, letter))
}

// A tap on a patch, on the map or in the rack.
pub fn pick(patch: Patch) {
  if @status != :under_way { return }
  if @is_choosing { choose(patch) } else { toggle(patch) }
}

// Adds a patch to the word, or takes it out if it's there already.
fn toggle(patch: Patch) {
  if @draft.slots.find(:filled(patch)) is some(at) {
    @draft.take_out(@survey.chart, at)
    @notice = none
  } else if @shore.has(patch) {
    add_to_draft(:filled(patch))
  } else {
    refuse(about_patches.off_shore(@survey, patch))
  }
}

pub fn delete_letter() {
  if @draft.is_empty() { return }
  @draft.delete_last()
  @notice = none
}

// Drops the word that's being spelled, or the dam that's being chosen.
pub fn cancel() {
  @draft = Draft([])
  @choosing = :off
  @notice = none
}

pub fn start_dam() {
  if @is_choosing or not @can_start_dam { return }
  cancel()
  @choosing = :open
}

fn choose(patch: Patch) {
  if @survey.dam_refusal(patch) is some(refusal) {
    refuse(about_dams.refused(@survey, patch, refusal))
    return
  }

  @choosing = :at(patch)
  @notice = none
  sound.pick(0)
}

// Plays the word, or builds the dam, or takes it down.
pub fn submit() {
  if @is_choosing { change_dam() } else { play_draft() }
}

fn change_dam() {
  patch = @chosen else return refuse(about_dams.no_patch_chosen(@survey))
  next = @survey.after_choosing(patch)
  report = about_dams.report(next, patch)
  if move_to(next, report) { sound.build() }
}

fn play_draft() {
  if @draft.is_empty() { return }
  word = @draft.word() else {
    // The message already says which letter is missing.
    @notice = none
    sound.refuse()
    return
  }

  var next = @survey
  next.play(word) catch refusal {
    refuse(about_words.refused(@survey, word, refusal))
    return
  }

  (report, takes_sample) = (about_words.report(@survey, next), next.wanted() != @wanted)
  if not move_to(next, report) { return }

  sound.rain(word.size * @mission.chart.rainfall, F64(word.size) / scene.letters_a_second)
  match @status {
    :complete => sound.succeed()
    :lost => sound.lose()
    :under_way => if takes_sample { sound.sample() }
  }
}

// Each call puts one more letter of a useful word in the draft.
pub fn give_hint() {
  if @status != :under_way { return }

  // A hint mustn't count on a step that's only chosen.
  @choosing = :off
  word = planner.suggest(@survey, @tides) else {
    refuse(about_words.no_way_to_finish())
    return
  }

  shown = planner.one_more_letter(word, @draft.beginning())
  @draft = Draft(shown)
  @notice = about_words.hint(@survey, word, shown)
}

// Takes back the last step, and a word's rain with it.
pub fn undo() {
  if not @survey.steps.is_empty() { rewind_to(@survey.steps.size - 1) }
}

pub fn restart() { rewind_to(0) }

// This needs no question, since a finished survey has already earned its stars.
pub fn play_again() {
  if @status == :complete { rewind_to(0) }
}

fn rewind_to(step_count: Size) {
  move_to(Survey.replay(@mission.chart, @survey.steps[..step_count]), none)
}
