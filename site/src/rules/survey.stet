// One attempt at a chart: the words that have been spelled, the rain that they've brought, and the
// dams that have steered it.
import ../words/words
import ./chart { Chart }
import ./grid { Patch }
import ./land { Land }

part proofs/survey

// The patches whose letters spell a word, in order.
pub type Word = List<Patch>

pub type Step = word(Word) | dam(Patch) | dam_off(Patch)

// Claims and spec functions spell out these two numbers, and a word's 3 to 8 letters, on purpose.
// That keeps them independent of the code, so that a slip in a constant fails a proof.
pub const dam_count = 2
pub const dam_height: u8 = 4

pub type Status = under_way | complete | lost

pub type Refusal = ended | off_shore | patch_reused | too_short | too_long | unknown | repeated
pub type DamRefusal = ended | none_left(Shortage) | off_shore | unsampled | holding_back

// With no dam left to build, this says whether the player could get one back.
pub type Shortage = one_can_come_down | none_can_come_down

pub type Survey {
  pub readonly chart: Chart,
  pub readonly land: Land,
  pub readonly steps: List<Step>,
  pub readonly played: List<Word>,
  // The patches whose dams stand, whether dry or covered.
  pub readonly dams: List<Patch>,
}
  claim @played == words_of(@steps) and @dams == dams_after(@steps)
  claim @land.grid == @chart.land.grid
  // No more than two dams ever stand, and the ground is the chart's but for them.
  claim @dams.size <= 2 and (@dams.size < 2 or @dams[0] != @dams[1])
  claim every patch in 0..@land.size() {
    @land.ground[patch] == @chart.land.ground[patch] + (if @dams.has(patch) { 4 } else { 0 })
  }
  claim @land.is_wet(@chart.probe)
  claim every word in @played {
    3 <= word.size <= 8 and every patch in word { patch < @land.size() }
  }
  // All the rain of every word is still on the map, and nothing else has been added.
  claim @land.volume() == @chart.land.volume() + @chart.rainfall * @played.sum(word => word.size)
  // It all fell where the probe is, on the ground as it stood then.
  claim land_after(@chart, @steps) == some(@land)
  // Each step was allowed when it was taken.
  claim is_history(@chart, @steps)

pub spec fn words_of(steps: [Step]) -> [Word] {
  steps.filter_map(step => if step is :word(word) { word } else { none })
}

spec fn dams_after(steps: [Step]) -> [Patch] {
  last = steps.last() else return []
  before = dams_after(steps[..steps.size - 1])
  match last {
    :word(_) => before
    :dam(patch) => before + [patch]
    :dam_off(patch) => before.filter(other => other != patch)
  }
}

spec fn land_after(chart: Chart, steps: [Step]) -> Land? {
  claim if result is some(land) { land.grid == chart.land.grid and land.depth[chart.probe] > 0 }

  last = steps.last() else return chart.land
  before = try land_after(chart, steps[..steps.size - 1])
  match last {
    :word(word) => before.after_rain(chart.probe, word.size * chart.rainfall)
    :dam(patch) => before.after_raising(patch, 4)
    :dam_off(patch) => before.after_lowering(patch, 4)
  }
}

pub fn Survey.new(take chart: Chart) -> Survey {
  claim result.chart == chart and result.land == chart.land and result.steps.is_empty()

  Survey { land: chart.land, chart, steps: [], played: [], dams: [] }
}

// Takes the steps in order, and stops at the first that's refused.
pub fn Survey.replay(take chart: Chart, steps: [Step]) -> Survey {
  claim result.chart == chart
  claim result.steps.size <= steps.size and result.steps == steps[..result.steps.size]
  claim result.steps.size == steps.size or not result.allows(steps[result.steps.size])
  claim if is_history(chart, steps) { result.steps == steps }

  var survey = Survey(chart)
  for at, step in steps {
    invariant survey.chart == old chart and survey.steps == steps[..at]

    if not survey.take_step(step) { break }
  }

  survey
}

// Returns false if the step is refused.
pub fn Survey.take_step(edit self, step: Step) -> Bool {
  claim result == (old self).allows(step)
  claim result or identical(self, old self)
  claim if result { @steps == old @steps + [step] and @chart == old @chart }

  match step {
    :word(word) => @play(word) catch _ { return false }
    :dam(patch) | :dam_off(patch) => {
      // A damaged save can build on a patch that has a dam, or take one off a patch that hasn't.
      if step != @dam_step(patch) { return false }
      @change_dam(patch) catch _ { return false }
    }
  }

  true
}

// Undo and Restart keep all the steps before the one that they go back to.
pub proof fn rewinding_keeps_steps(survey: Survey, step_count: Size) {
  require step_count <= survey.steps.size
  claim if Survey.replay(survey.chart, survey.steps[..step_count]) returns rewound {
    rewound.steps == survey.steps[..step_count]
  }
}

// Replaying a survey's steps gives that same survey, lakes and all. So a reload changes nothing,
// and Undo gives back the very survey that stood before the last step.
pub proof fn replay_restores(survey: Survey) {
  claim if Survey.replay(survey.chart, survey.steps) returns replayed { replayed == survey }
}

// This survey comes of the earlier one by words alone, with no dam built or taken down.
pub spec fn Survey.follows(self, earlier: Survey) -> Bool {
  @chart == earlier.chart
    and @steps.size >= earlier.steps.size
    and @steps[..earlier.steps.size] == earlier.steps
    and every at in earlier.steps.size..@steps.size { @steps[at] is :word(_) }
}

// Until a dam is built or taken down, the lakes depend only on how many more letters are spelled.
pub proof fn only_rain_follows(earlier: Survey, later: Survey) {
  require later.follows(earlier)

  spec more = later.played.sum(word => word.size) - earlier.played.sum(word => word.size)
  claim more >= 0
  claim earlier.land.after_rain(earlier.chart.probe, earlier.chart.rainfall * more)
    == some(later.land)

  words_only_rain(later.chart, later.steps, earlier.steps.size, earlier.land)
}

// The patches that the next word can use.
pub fn Survey.shore(self) -> List<Patch> {
  claim every patch: Patch { result.has(patch) == is_available(@chart, @land, patch) }

  @land.shore(@chart.probe)
}

pub fn Survey.letters_spelled(self) -> Int { @played.sum(word => word.size) }

pub fn Survey.has_dam(self, patch: Patch) -> Bool { @dams.has(patch) }
pub fn Survey.has_dry_dam(self) -> Bool { @dams.any(patch => not @land.is_wet(patch)) }
pub fn Survey.dams_left(self) -> Int { dam_count - @dams.size }

// The height that a patch would have with its dam built, or taken down.
pub fn Survey.height_after_choosing(self, patch: Patch) -> Int {
  Int(@chart.land.ground[patch]) + (if @has_dam(patch) { 0 } else { dam_height })
}

// This counts those that have since been taken down too.
pub fn Survey.dams_built(self) -> Int { @steps.count(step => step is :dam(_)) }

pub fn Survey.has_played(self, text: Str) -> Bool {
  @played.any(word => @chart.spell(word) == text)
}

pub fn Survey.is_sampled(self, patch: Patch) -> Bool {
  claim result == not is_unsampled(@played, patch)

  @played.any(word => word.has(patch))
}

// The marked patches that haven't been sampled yet.
pub fn Survey.wanted(self) -> List<Patch> {
  claim every patch: Patch {
    result.has(patch) == (@chart.marked.has(patch) and is_unsampled(@played, patch))
  }

  @chart.marked.filter(patch => not @is_sampled(patch))
}

pub fn Survey.status(self) -> Status {
  claim (result == :complete) == every patch in @chart.marked { @is_sampled(patch) }
  claim (result == :lost)
    == any patch in @chart.marked { @land.is_wet(patch) and not @is_sampled(patch) }

  if @chart.marked.all(patch => @is_sampled(patch)) { return :complete }
  if @chart.marked.any(patch => @land.is_wet(patch) and not @is_sampled(patch)) { return :lost }
  :under_way
}

spec fn is_available(chart: Chart, land: Land, patch: Patch) -> Bool {
  patch < land.size()
    and land.depth[patch] == 0
    and any wet in land.lake(chart.probe) { land.grid.touches(wet, patch) }
}

pub spec fn is_unsampled(played: [Word], patch: Patch) -> Bool {
  every word in played { not word.has(patch) }
}

spec fn is_under_way(chart: Chart, land: Land, played: [Word]) -> Bool {
  (any patch in chart.marked { is_unsampled(played, patch) })
    and (every patch in chart.marked { land.depth[patch] == 0 or not is_unsampled(played, patch) })
}

// These take a survey's parts, and not a Survey, so that Survey's own claims can use them.
spec fn is_allowed(chart: Chart, land: Land, played: [Word], word: [Patch]) -> Bool {
  opaque

  require land.size() == chart.land.size() and land.depth[chart.probe] > 0

  is_under_way(chart, land, played)
    and (every patch in word { is_available(chart, land, patch) })
    and (every later in 0..word.size {
      every earlier in 0..later { word[earlier] != word[later] }
    })
    and 3 <= word.size <= 8
    and words.is_word(chart.spell(word))
    and (every other in played { chart.letters_of(other) != chart.letters_of(word) })
}

spec fn can_take_dam(chart: Chart, land: Land, steps: [Step], patch: Patch) -> Bool {
  opaque

  require land.size() == chart.land.size() and land.depth[chart.probe] > 0

  is_under_way(chart, land, words_of(steps))
    and dams_after(steps).size < 2
    and is_available(chart, land, patch)
    and not (chart.marked.has(patch) and is_unsampled(words_of(steps), patch))
    and not dams_after(steps).has(patch)
}

spec fn can_lose_dam(chart: Chart, land: Land, steps: [Step], patch: Patch) -> Bool {
  opaque

  require land.size() == chart.land.size() and land.depth[chart.probe] > 0

  is_under_way(chart, land, words_of(steps))
    and dams_after(steps).has(patch)
    and is_available(chart, land, patch)
    and every other in land.grid.neighbors[patch] {
      land.depth[other] == 0 or land.surface(other) <= Int(chart.land.ground[patch]) + 1
    }
}

spec fn is_next(chart: Chart, land: Land, steps: [Step], step: Step) -> Bool {
  match step {
    :word(word) => is_allowed(chart, land, words_of(steps), word)
    :dam(patch) => can_take_dam(chart, land, steps, patch)
    :dam_off(patch) => can_lose_dam(chart, land, steps, patch)
  }
}

spec fn can_follow(chart: Chart, steps: [Step], step: Step) -> Bool {
  opaque

  land_after(chart, steps) is some(land) and is_next(chart, land, steps, step)
}

spec fn is_history(chart: Chart, steps: [Step]) -> Bool {
  every at in 0..steps.size { can_follow(chart, steps[..at], steps[at]) }
}

spec fn Survey.allows(self, step: Step) -> Bool { is_next(@chart, @land, @steps, step) }
spec fn Survey.allows_word(self, word: [Patch]) -> Bool { is_allowed(@chart, @land, @played, word) }

// Returns why a word can't be played now, or none if it can.
pub fn Survey.refusal(self, word: [Patch]) -> Refusal? {
  claim (result is none) == @allows_word(word)

  if @status() != :under_way { return :ended }
  shore = @shore()
  if not word.all(patch => shore.has(patch)) { return :off_shore }
  if has_repeats(word) { return :patch_reused }
  if word.size < words.shortest { return :too_short }
  if word.size > words.longest { return :too_long }
  if not words.is_word(@chart.spell(word)) { return :unknown }
  if @has_played(@chart.spell(word)) { return :repeated }
  none
}

fn has_repeats(word: [Patch]) -> Bool {
  for at, patch in word {
    if word[..at].has(patch) { return true }
  }

  false
}

// Samples the word's letters, and then lets its rain fall on the probe's lake.
pub fn Survey.play(edit self, word: [Patch]) {
  claim succeeds == (old self).allows_word(word)
  claim if fails { identical(self, old self) }
  claim if succeeds { @played == old @played + [word] and @chart == old @chart }
  claim if succeeds { @steps == old @steps + [:word(word)] }
  claim if succeeds {
    @land.volume() == old @land.volume() + word.size * @chart.rainfall
  }

  // Each unit falls where the probe is, and leaves a lake only by its lowest rim.
  claim if succeeds {
    (old @land).after_rain(@chart.probe, word.size * @chart.rainfall) == some(@land)
      and (old @land).drains_each(@chart.probe, word.size * @chart.rainfall)
  }

  // A letter that has gone under never comes back, and can never be sampled.
  claim every patch in 0..@land.size() {
    if (old self).land.is_wet(patch) {
      @land.is_wet(patch) and @is_sampled(patch) == (old self).is_sampled(patch)
    }
  }

  if @refusal(word) is some(refusal) { fail refusal }

  // This is why the steps are still a history.
  prove can_follow(@chart, @steps, :word(word))
  proof history_grows(@chart, @steps, :word(word))
  @land.rain(@chart.probe, word.size * @chart.rainfall)
  @steps.push(:word(word))
  @played.push(word)
}

// Choosing a patch builds a dam there, or takes down the one that it has.
pub fn Survey.dam_step(self, patch: Patch) -> Step {
  if @has_dam(patch) { :dam_off(patch) } else { :dam(patch) }
}

// Returns why a patch can't be chosen now, or none if it can.
pub fn Survey.dam_refusal(self, patch: Patch) -> DamRefusal? {
  claim (result is none) == (@allows(:dam(patch)) or @allows(:dam_off(patch)))

  // The player is asked to take a dam down, or told that none can be, only when that's so.
  claim if result == :none_left(:one_can_come_down) {
    any dam in @dams { @allows(:dam_off(dam)) }
  }

  claim if result == :none_left(:none_can_come_down) {
    every dam in @dams { not @allows(:dam_off(dam)) }
  }

  if @has_dam(patch) { @take_down_refusal(patch) } else { @build_refusal(patch) }
}

fn Survey.build_refusal(self, patch: Patch) -> DamRefusal? {
  proved require not @has_dam(patch)
  claim (result is none) == @allows(:dam(patch))

  if @status() != :under_way { return :ended }
  if @dam_shortage() is some(shortage) { return :none_left(shortage) }
  if not @shore().has(patch) { return :off_shore }
  if @wanted().has(patch) { return :unsampled }
  none
}

fn Survey.take_down_refusal(self, dam: Patch) -> DamRefusal? {
  proved require @has_dam(dam)
  claim (result is none) == @allows(:dam_off(dam))

  if @status() != :under_way { return :ended }
  if not @shore().has(dam) { return :off_shore }

  // No liquid may move, so without its dam this lake would be left standing as a wall.
  if not @land.can_lower(dam, dam_height) { return :holding_back }
  none
}

// Returns none while a dam is left to build.
pub fn Survey.dam_shortage(self) -> Shortage? {
  claim (result is none) == (@dams.size < 2)
  claim if result is some(shortage) {
    (shortage == :one_can_come_down) == any dam in @dams { @allows(:dam_off(dam)) }
  }

  if @dams_left() > 0 { return none }
  can_come_down = @dams.any(dam => @take_down_refusal(dam) is none)
  if can_come_down { :one_can_come_down } else { :none_can_come_down }
}

// Builds a dam on a patch, or takes down the one that it has.
pub fn Survey.change_dam(edit self, patch: Patch) {
  claim succeeds == ((old self).allows(:dam(patch)) or (old self).allows(:dam_off(patch)))
  claim if fails { identical(self, old self) }
  claim if succeeds {
    @steps == old @steps + [(old self).dam_step(patch)] and @chart == old @chart
  }

  // After a taking down, the patch has its old height, and the player has the dam back.
  claim if succeeds and (old self).has_dam(patch) {
    @land.ground[patch] == @chart.land.ground[patch] and @dams_left() == (old self).dams_left() + 1
  }

  // It moves no liquid, and costs the player no letter, no sample and no word.
  claim @land.depth == old @land.depth and @played == old @played
  claim @shore() == (old self).shore() and @status() == (old self).status()

  if @dam_refusal(patch) is some(refusal) { fail refusal }
  step = @dam_step(patch)

  // As with a word, this is why the steps are still a history.
  prove can_follow(@chart, @steps, step)
  proof history_grows(@chart, @steps, step)
  if step is :dam(_) {
    @land.raise(patch, dam_height)
    @dams.push(patch)
  } else {
    @land.lower(patch, dam_height)
    @dams.retain(other => other != patch)
  }

  @steps.push(step)
}

// For a patch that's known not to be refused.
pub fn Survey.after_choosing(take self, patch: Patch) -> Survey {
  claim result.chart == old @chart and result.steps == old @steps + [(old self).dam_step(patch)]
  claim result.land.ground[patch] == (old self).height_after_choosing(patch)

  @change_dam(patch) catch _ { panic("the patch can't be chosen") }
  self
}

// The patches that can be chosen.
pub fn Survey.choosable(self) -> List<Patch> {
  claim every patch: Patch {
    result.has(patch) == (@allows(:dam(patch)) or @allows(:dam_off(patch)))
  }

  @shore().filter(patch => @dam_refusal(patch) is none)
}
