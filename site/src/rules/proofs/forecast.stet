// Why the forecast is right, a letter at a time.
part of forecast

// While the forecast is being made, a dry patch's tide ends at the present letter. If it has begun,
// the patch is still on the shore.
spec fn are_up_to_date(tides: [Tide], letters: Int, land: Land, probe: Patch) -> Bool {
  tides.size == land.size()
    and probe < land.size()
    and land.is_wet(probe)
    and every patch in 0..land.size() {
      0 <= tides[patch].opens <= tides[patch].closes <= letters
        and (land.is_wet(patch) or tides[patch].closes == letters)
    }
    and if land.shore(probe) returns shore {
      every patch in 0..land.size() {
        land.is_wet(patch) or tides[patch].opens == letters or shore.has(patch)
      }
    }
}

spec fn extended(tide: Tide, letters: Int, land: Land, probe: Patch, patch: Patch) -> Tide {
  if land.is_wet(patch) { return tide }
  Tide { opens: if land.shore(probe).has(patch) { tide.opens } else { letters }, closes: letters }
}

proof fn one_more_letter(
  start: Land,
  probe: Patch,
  rainfall: Size,
  letters: Int,
  before: [Tide],
  after: [Tide],
  now: Land,
  next: Land,
) {
  require 0 <= letters < Int.max_value()
    and start.after_rain(probe, rainfall * letters) == some(now)
  require now.after_rain(probe, rainfall) == some(next)
  require are_up_to_date(before, letters, now, probe)
  require every earlier in 0..letters { foretell(before, earlier, start, probe, rainfall) }
  require after.size == before.size and now.shore(probe) returns _
  require every patch in 0..after.size {
    after[patch] == extended(before[patch], letters + 1, now, probe, patch)
  }

  claim start.after_rain(probe, rainfall * (letters + 1)) == some(next)
  claim are_up_to_date(after, letters + 1, next, probe)
  claim every earlier in 0..letters + 1 { foretell(after, earlier, start, probe, rainfall) }

  land.showers_add_up(start, probe, rainfall * letters, now, rainfall)
  land.shore_stays_until_drowned(now, next, probe)
  prove foretell(after, letters, start, probe, rainfall)
}

proof fn stays_under(
  start: Land,
  probe: Patch,
  rainfall: Size,
  letters: Int,
  tides: [Tide],
  now: Land,
  later: Int,
) {
  require 0 <= letters <= later and start.after_rain(probe, rainfall * letters) == some(now)
  require are_up_to_date(tides, letters, now, probe) and not now.depth.has(0)
  claim foretell(tides, later, start, probe, rainfall)

  land.showers_add_up(start, probe, rainfall * letters, now, rainfall * (later - letters))
}

// Words are short, so a survey's count of letters is an Int, which a forecast covers.
proof fn letters_fit(state: Survey) {
  claim 0 <= state.played.sum(word => word.size) <= 8 * state.played.size
}

proof fn holds_at_the_start(tides: [Tide], start: Survey) {
  require is_forecast_of(tides, start.chart) and start.steps.is_empty()
  claim hold_for(tides, start)

  prove every later: Survey {
    if later.follows(start) {
      describe(tides, later.played.sum(word => word.size), later.land, later.chart.probe)
    }
  } by {
    survey.only_rain_follows(start, later)
    letters = later.played.sum(word => word.size)
    prove foretell(tides, letters, start.land, start.chart.probe, start.chart.rainfall)
  }
}

proof fn holds_after_words(tides: [Tide], earlier: Survey, now: Survey) {
  require hold_for(tides, earlier) and now.follows(earlier)
  claim hold_for(tides, now)
}

proof fn revision_holds(tides: [Tide], dammed: Survey, now: Int, ahead: [Tide], revised: [Tide]) {
  require now == dammed.played.sum(word => word.size)
  require describe(tides, now, dammed.land, dammed.chart.probe)
  require ahead.size == tides.size and every tide in ahead { 0 <= tide.opens <= tide.closes }
  require every letters: Int {
    if letters >= 0 {
      foretell(ahead, letters, dammed.land, dammed.chart.probe, dammed.chart.rainfall)
    }
  }

  require revised.size == tides.size
    and every patch in 0..tides.size { revised[patch] == tides[patch].revised(now, ahead[patch]) }

  claim hold_for(revised, dammed)

  prove foretell(ahead, 0, dammed.land, dammed.chart.probe, dammed.chart.rainfall)
  prove describe(ahead, 0, dammed.land, dammed.chart.probe)
  prove every later: Survey {
    if later.follows(dammed) {
      describe(revised, later.played.sum(word => word.size), later.land, later.chart.probe)
    }
  } by {
    survey.only_rain_follows(dammed, later)
    letters_fit(later)
    letters_fit(dammed)
    more = later.played.sum(word => word.size) - now
    prove foretell(ahead, more, dammed.land, dammed.chart.probe, dammed.chart.rainfall)
    prove describe(ahead, more, later.land, later.chart.probe)
  }
}
