// One attempt at a chart: the words that have been spelled, and the rain that they've brought.
import ../words/words
import ./chart { Chart }
import ./grid { Patch }
import ./land { Land }

// The patches whose letters spell a word, in order.
pub type Word = List<Patch>

pub type Status = under_way | complete | lost

pub type Refusal = ended | off_shore | patch_reused | too_short | too_long | unknown | repeated

pub type Survey {
  pub readonly chart: Chart,
  pub readonly land: Land,
  pub readonly played: List<Word>,
}
  claim @land.grid == @chart.land.grid and @land.ground == @chart.land.ground
  claim @land.is_wet(@chart.probe)
  claim every word in @played {
    every patch in word { patch < @land.size() }
  }
  // All the rain of every word is still on the map, and nothing else has been added.
  claim @land.volume() == @chart.land.volume() + @chart.rainfall * @played.sum(word => word.size)
  // It all fell where the probe is, so the lakes depend only on how many letters have been spelled.
  claim @chart.land.after_rain(@chart.probe, @chart.rainfall * @played.sum(word => word.size))
    == some(@land)

pub fn Survey.new(take chart: Chart) -> Survey {
  claim result.chart == chart and result.land == chart.land and result.played.is_empty()

  Survey { land: chart.land, chart, played: [] }
}

// Plays the words in order, and stops at the first that's refused.
pub fn Survey.replay(take chart: Chart, played: [Word]) -> Survey {
  var survey = Survey(chart)
  for word in played {
    survey.play(word) catch _ { break }
  }

  survey
}

// The patches that the next word can use.
pub fn Survey.shore(self) -> List<Patch> {
  claim every patch: Patch { result.has(patch) == @is_available(patch) }

  @land.shore(@chart.probe)
}

pub fn Survey.letters_spelled(self) -> Int { @played.sum(word => word.size) }

pub fn Survey.has_played(self, text: Str) -> Bool {
  @played.any(word => @chart.spell(word) == text)
}

pub fn Survey.is_sampled(self, patch: Patch) -> Bool { @played.any(word => word.has(patch)) }

// The marked patches that haven't been sampled yet.
pub fn Survey.wanted(self) -> List<Patch> { @chart.marked.filter(patch => not @is_sampled(patch)) }

pub fn Survey.status(self) -> Status {
  claim (result == :complete) == every patch in @chart.marked { @is_sampled(patch) }
  claim (result == :lost)
    == any patch in @chart.marked { @land.is_wet(patch) and not @is_sampled(patch) }

  if @chart.marked.all(patch => @is_sampled(patch)) { return :complete }
  if @chart.marked.any(patch => @land.is_wet(patch) and not @is_sampled(patch)) { return :lost }
  :under_way
}

spec fn Survey.is_available(self, patch: Patch) -> Bool {
  patch < @land.size()
    and @land.depth[patch] == 0
    and any wet in @land.lake(@chart.probe) { @land.grid.touches(wet, patch) }
}

spec fn Survey.allows(self, word: [Patch]) -> Bool {
  @status() == :under_way
    and (every patch in word { @is_available(patch) })
    and (every later in 0..word.size {
      every earlier in 0..later { word[earlier] != word[later] }
    })
    and 3 <= word.size <= 8
    and words.is_word(@chart.spell(word))
    and not @has_played(@chart.spell(word))
}

// Returns why a word can't be played now, or none if it can.
pub fn Survey.refusal(self, word: [Patch]) -> Refusal? {
  claim (result is none) == @allows(word)

  if @status() != :under_way { return :ended }
  shore = @shore()
  if not word.all(patch => shore.has(patch)) { return :off_shore }
  if has_repeats(word) { return :patch_reused }
  if word.size < words.shortest { return :too_short }
  if word.size > words.longest { return :too_long }
  if not words.is_word(@chart.spell(word)) { return :unknown }
  if @has_played(@chart.spell(word)) { return :repeated }
  none
}

fn has_repeats(word: [Patch]) -> Bool {
  for at, patch in word {
    if word[..at].has(patch) { return true }
  }

  false
}

// Samples the word's letters, and then lets its rain fall on the probe's lake.
pub fn Survey.play(edit self, word: [Patch]) {
  claim succeeds == (old self).allows(word)
  claim if fails { identical(self, old self) }
  claim if succeeds { @played == old @played + [word] and @chart == old @chart }
  claim if succeeds {
    @land.volume() == old @land.volume() + word.size * @chart.rainfall
  }

  // Each unit falls where the probe is, and leaves a lake only by its lowest rim.
  claim if succeeds {
    (old @land).after_rain(@chart.probe, word.size * @chart.rainfall) == some(@land)
      and (old @land).drains_each(@chart.probe, word.size * @chart.rainfall)
  }

  // A letter that has gone under never comes back, and can never be sampled.
  claim every patch in 0..@land.size() {
    if (old self).land.is_wet(patch) {
      @land.is_wet(patch) and @is_sampled(patch) == (old self).is_sampled(patch)
    }
  }

  if @refusal(word) is some(refusal) { fail refusal }
  proof land.showers_add_up(
    @chart.land,
    @chart.probe,
    @chart.rainfall * @played.sum(each => each.size),
    @land,
    word.size * @chart.rainfall,
  )
  @land.rain(@chart.probe, word.size * @chart.rainfall)
  @played.push(word)
}
