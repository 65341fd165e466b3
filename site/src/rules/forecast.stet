// When each patch will be on the shore. Rain always falls on the probe's lake, so until a dam is
// built or taken down the shoreline depends only on how many letters have been spelled, and can be
// worked out in advance.
import ../words/words
import ./chart { Chart }
import ./grid { Patch }
import ./land { Land }
import ./survey { Survey }

part proofs/forecast

// A word can use the patch if it begins when at least `opens` letters have been spelled, and fewer
// than `closes`. At `closes`, the patch is under. The two are equal if it's never on the shore.
pub data Tide { opens: Int, closes: Int }

pub fn Tide.is_open(self, letters_spelled: Int) -> Bool { @opens <= letters_spelled < @closes }
pub fn Tide.letters_left(self, letters_spelled: Int) -> Int { @closes - letters_spelled }
pub fn Tide.length(self) -> Int { @closes - @opens }

// The patch is on the shore now, or after a number of letters that more words could add up to.
pub spec fn Tide.is_usable(self, now: Int) -> Bool {
  opaque

  any letters: Int { (letters == now or letters >= now + 3) and @is_open(letters) }
}

// No word can begin with the patch on the shore. If it isn't there now, it has to outlast a word.
pub fn Tide.is_out_of_reach(self, letters_spelled: Int) -> Bool {
  claim result == not @is_usable(letters_spelled)

  not @is_open(letters_spelled)
    and (@length() <= 0 or @letters_left(letters_spelled) <= words.shortest)
}

// The tides say just which patches are under, and which are on the shore, on this land.
spec fn describe(tides: [Tide], letters: Int, land: Land, probe: Patch) -> Bool {
  tides.size == land.size()
    and probe < land.size()
    and land.is_wet(probe)
    and every patch in 0..land.size() {
      land.is_wet(patch) == (tides[patch].closes <= letters)
        and land.shore(probe).has(patch) == (tides[patch].opens <= letters < tides[patch].closes)
    }
}

// The tides are right about the land as it will be once that many letters have been spelled.
spec fn foretell(tides: [Tide], letters: Int, start: Land, probe: Patch, rainfall: Int) -> Bool {
  opaque

  if start.after_rain(probe, rainfall * letters) is some(land) {
    describe(tides, letters, land, probe)
  } else {
    true
  }
}

pub spec fn is_forecast_of(tides: [Tide], chart: Chart) -> Bool {
  tides.size == chart.land.size() and every letters: Int {
    if letters >= 0 {
      foretell(tides, letters, chart.land, chart.probe, chart.rainfall)
    }
  }
}

// The tides are right about the survey as it stands, and as it will after any more words.
pub spec fn hold_for(tides: [Tide], survey: Survey) -> Bool {
  opaque

  every later: Survey {
    if later.follows(survey) {
      describe(tides, later.played.sum(word => word.size), later.land, later.chart.probe)
    }
  }
}

// Returns each patch's tide, by raining until the whole map is under.
pub fn forecast(take land: Land, probe: Patch, rainfall: Size) -> List<Tide> {
  require probe < land.size() and land.is_wet(probe)
  claim result.size == land.size() and every tide in result { 0 <= tide.opens <= tide.closes }
  claim every letters: Int {
    if letters >= 0 { foretell(result, letters, land, probe, rainfall) }
  }

  spec start = land
  var tides = List.filled(land.size(), Tide { opens: 0, closes: 0 }), letters = 0
  while land.depth.has(0) {
    invariant letters >= 0 and start.after_rain(probe, rainfall * letters) == some(land)

    // The tides so far are right for every earlier letter, and later ones only extend them.
    invariant every earlier in 0..letters { foretell(tides, earlier, start, probe, rainfall) }

    spec before = tides
    spec land_before = land
    letters += 1
    shore = land.shore(probe)
    for patch, edit tide in tides {
      if land.is_wet(patch) { continue }
      tide.closes = letters
      if not shore.has(patch) { tide.opens = letters }
    }

    land.rain(probe, rainfall)
    proof one_more_letter(start, probe, rainfall, letters - 1, before, tides, land_before, land)
  }

  prove every later: Int {
    if later >= 0 { foretell(tides, later, start, probe, rainfall) }
  } by {
    if later >= letters {
      stays_under(start, probe, rainfall, letters, tides, land, later)
    }
  }

  tides
}

// Returns the tides of a survey with its dams, given those of its chart with none.
pub fn with_dams(take tides: List<Tide>, survey: Survey) -> List<Tide> {
  proved require is_forecast_of(tides, survey.chart)
  claim hold_for(result, survey)

  var so_far = Survey(survey.chart)
  proof holds_at_the_start(tides, so_far)

  // Only a dam's step changes the tides, so the words after the last one needn't be replayed.
  last_dam_step = survey.steps.find_last_where(step => step is not :word(_)) else {
    proof holds_after_words(tides, so_far, survey)
    return tides
  }

  // Dams can be moved any number of times, so the tides are revised only when rain is to fall.
  var is_stale = false
  for at, step in survey.steps[..=last_dam_step] {
    invariant so_far.chart == survey.chart and so_far.steps == survey.steps[..at]
    invariant is_stale or hold_for(tides, so_far)
    invariant describe(tides, so_far.played.sum(word => word.size), so_far.land, survey.chart.probe)

    if is_stale and step is :word(_) { tides = revise(tides, so_far) }
    spec before = so_far
    if not so_far.take_step(step) { panic("a survey's own step was refused") }
    if step is :word(_) {
      proof holds_after_words(tides, before, so_far)
    }

    is_stale = step is not :word(_)
  }

  tides = revise(tides, so_far)
  proof holds_after_words(tides, so_far, survey)
  tides
}

// Forecasts again from a survey whose dams have just changed. What has already happened stays.
fn revise(tides: [Tide], survey: Survey) -> List<Tide> {
  proved require tides.size == survey.land.size()
  proved require describe(
    tides,
    survey.played.sum(word => word.size),
    survey.land,
    survey.chart.probe,
  )
  claim hold_for(result, survey)

  now = survey.letters_spelled()
  ahead = forecast(survey.land, survey.chart.probe, survey.chart.rainfall)
  revised = List.filled_by(tides.size, patch => tides[patch].revised(now, ahead[patch]))
  proof revision_holds(tides, survey, now, ahead, revised)
  revised
}

// `ahead` is the same patch's tide, counted from now. If that closes at 0, the patch is already
// under, and if it opens at 0, it's already on the shore. Only the old tide knows since when.
fn Tide.revised(self, now: Int, ahead: Tide) -> Tide {
  if ahead.closes == 0 { return self }
  Tide {
    opens: if ahead.opens == 0 { @opens } else { now + ahead.opens },
    closes: now + ahead.closes,
  }
}

// Whatever words are played after it's made, the forecast has the survey's shore and lakes exactly.
pub proof fn tides_come_true(tides: [Tide], earlier: Survey, survey: Survey) {
  require hold_for(tides, earlier) and survey.follows(earlier)

  spec letters = survey.played.sum(word => word.size)
  claim every patch in 0..tides.size {
    survey.land.is_wet(patch) == (tides[patch].closes <= letters)
  }

  claim if survey.shore() returns shore {
    every patch in 0..tides.size {
      shore.has(patch) == (tides[patch].opens <= letters < tides[patch].closes)
    }
  }
}

// A patch goes under with just the number of letters that its countdown gave, and no sooner.
pub proof fn countdowns_come_true(tides: [Tide], now: Survey, later: Survey, patch: Patch) {
  require hold_for(tides, now) and later.follows(now) and patch < tides.size
  claim later.land.is_wet(patch)
    == (later.letters_spelled() - now.letters_spelled()
      >= tides[patch].letters_left(now.letters_spelled()))

  tides_come_true(tides, now, later)
}
