// One attempt at a chart: the words that have been spelled, and the rain that they've brought.
import ../words/words
import ./chart { Chart }
import ./grid { Patch }
import ./land { Land }

// The patches whose letters spell a word, in order.
pub type Word = List<Patch>

pub type Status = under_way | complete | lost

pub type Refusal = ended | off_shore | patch_reused | too_short | too_long | unknown | repeated

pub type Survey {
  pub readonly chart: Chart,
  pub readonly land: Land,
  pub readonly played: List<Word>,
}
  claim @land.grid == @chart.land.grid and @land.ground == @chart.land.ground
  claim @land.is_wet(@chart.probe)
  claim every word in @played {
    every patch in word { patch < @land.size() }
  }
  // All the rain of every word is still on the map, and nothing else has been added.
  claim @land.volume() == @chart.land.volume() + @chart.rainfall * @played.sum(word => word.size)
  // It all fell where the probe is, so the lakes depend only on how many letters have been spelled.
  claim @chart.land.after_rain(@chart.probe, @chart.rainfall * @played.sum(word => word.size))
    == some(@land)
  // Each word was allowed when it was played.
  claim is_history(@chart, @played)

pub fn Survey.new(take chart: Chart) -> Survey {
  claim result.chart == chart and result.land == chart.land and result.played.is_empty()

  Survey { land: chart.land, chart, played: [] }
}

// Plays the words in order, and stops at the first that's refused.
pub fn Survey.replay(take chart: Chart, played: [Word]) -> Survey {
  claim result.chart == chart
  claim result.played.size <= played.size and result.played == played[..result.played.size]
  claim result.played.size == played.size or not result.allows(played[result.played.size])
  claim if is_history(chart, played) { result.played == played }

  var survey = Survey(chart)
  for at, word in played {
    invariant survey.chart == old chart and survey.played == played[..at]

    survey.play(word) catch _ { break }
  }

  survey
}

// Undo and Restart keep all the words before the one that they go back to.
pub proof fn rewinding_keeps_words(survey: Survey, word_count: Size) {
  require word_count <= survey.played.size
  claim if Survey.replay(survey.chart, survey.played[..word_count]) returns rewound {
    rewound.played == survey.played[..word_count]
  }
}

// Replaying a survey's words gives that same survey, lakes and all. So a reload changes nothing,
// and Undo gives back the very survey that stood before the last word.
pub proof fn replay_restores(survey: Survey) {
  claim if Survey.replay(survey.chart, survey.played) returns replayed { replayed == survey }
}

// The patches that the next word can use.
pub fn Survey.shore(self) -> List<Patch> {
  claim every patch: Patch { result.has(patch) == is_available(@chart, @land, patch) }

  @land.shore(@chart.probe)
}

pub fn Survey.letters_spelled(self) -> Int { @played.sum(word => word.size) }

pub fn Survey.has_played(self, text: Str) -> Bool {
  @played.any(word => @chart.spell(word) == text)
}

pub fn Survey.is_sampled(self, patch: Patch) -> Bool {
  claim result == not is_unsampled(@played, patch)

  @played.any(word => word.has(patch))
}

// The marked patches that haven't been sampled yet.
pub fn Survey.wanted(self) -> List<Patch> {
  claim every patch: Patch {
    result.has(patch) == (@chart.marked.has(patch) and is_unsampled(@played, patch))
  }

  @chart.marked.filter(patch => not @is_sampled(patch))
}

pub fn Survey.status(self) -> Status {
  claim (result == :complete) == every patch in @chart.marked { @is_sampled(patch) }
  claim (result == :lost)
    == any patch in @chart.marked { @land.is_wet(patch) and not @is_sampled(patch) }

  if @chart.marked.all(patch => @is_sampled(patch)) { return :complete }
  if @chart.marked.any(patch => @land.is_wet(patch) and not @is_sampled(patch)) { return :lost }
  :under_way
}

spec fn is_available(chart: Chart, land: Land, patch: Patch) -> Bool {
  patch < land.size()
    and land.depth[patch] == 0
    and any wet in land.lake(chart.probe) { land.grid.touches(wet, patch) }
}

pub spec fn is_unsampled(played: [Word], patch: Patch) -> Bool {
  every word in played { not word.has(patch) }
}

// This takes a survey's parts, and not a Survey, so that Survey's own claims can use it.
spec fn is_allowed(chart: Chart, land: Land, played: [Word], word: [Patch]) -> Bool {
  opaque

  require land.size() == chart.land.size() and land.depth[chart.probe] > 0

  (any patch in chart.marked { is_unsampled(played, patch) })
    and (every patch in chart.marked { land.depth[patch] == 0 or not is_unsampled(played, patch) })
    and (every patch in word { is_available(chart, land, patch) })
    and (every later in 0..word.size {
      every earlier in 0..later { word[earlier] != word[later] }
    })
    and 3 <= word.size <= 8
    and words.is_word(chart.spell(word))
    and (every other in played { chart.letters_of(other) != chart.letters_of(word) })
}

spec fn can_follow(chart: Chart, played: [Word], word: [Patch]) -> Bool {
  opaque

  chart.land.after_rain(chart.probe, chart.rainfall * played.sum(each => each.size)) is some(land)
    and is_allowed(chart, land, played, word)
}

spec fn is_history(chart: Chart, played: [Word]) -> Bool {
  every at in 0..played.size { can_follow(chart, played[..at], played[at]) }
}

spec fn Survey.allows(self, word: [Patch]) -> Bool { is_allowed(@chart, @land, @played, word) }

// Returns why a word can't be played now, or none if it can.
pub fn Survey.refusal(self, word: [Patch]) -> Refusal? {
  claim (result is none) == @allows(word)

  if @status() != :under_way { return :ended }
  shore = @shore()
  if not word.all(patch => shore.has(patch)) { return :off_shore }
  if has_repeats(word) { return :patch_reused }
  if word.size < words.shortest { return :too_short }
  if word.size > words.longest { return :too_long }
  if not words.is_word(@chart.spell(word)) { return :unknown }
  if @has_played(@chart.spell(word)) { return :repeated }
  none
}

fn has_repeats(word: [Patch]) -> Bool {
  for at, patch in word {
    if word[..at].has(patch) { return true }
  }

  false
}

// Samples the word's letters, and then lets its rain fall on the probe's lake.
pub fn Survey.play(edit self, word: [Patch]) {
  claim succeeds == (old self).allows(word)
  claim if fails { identical(self, old self) }
  claim if succeeds { @played == old @played + [word] and @chart == old @chart }
  claim if succeeds {
    @land.volume() == old @land.volume() + word.size * @chart.rainfall
  }

  // Each unit falls where the probe is, and leaves a lake only by its lowest rim.
  claim if succeeds {
    (old @land).after_rain(@chart.probe, word.size * @chart.rainfall) == some(@land)
      and (old @land).drains_each(@chart.probe, word.size * @chart.rainfall)
  }

  // A letter that has gone under never comes back, and can never be sampled.
  claim every patch in 0..@land.size() {
    if (old self).land.is_wet(patch) {
      @land.is_wet(patch) and @is_sampled(patch) == (old self).is_sampled(patch)
    }
  }

  if @refusal(word) is some(refusal) { fail refusal }
  prove can_follow(@chart, @played, word)
  proof land.showers_add_up(
    @chart.land,
    @chart.probe,
    @chart.rainfall * @played.sum(each => each.size),
    @land,
    word.size * @chart.rainfall,
  )
  @land.rain(@chart.probe, word.size * @chart.rainfall)
  @played.push(word)
}
