// Which marked letters a word or a dam would cost the player. narration/ puts these into words.
import ./forecast { Tide }
import ./grid { Patch }
import ./survey { Survey }

// `after` is what comes of playing the word, and the tides are the forecast that stood before it.
pub spec fn comes_of(after: Survey, before: Survey, word: [Patch], tides: [Tide]) -> Bool {
  after.chart == before.chart
    and after.played == before.played + [word]
    and after.steps == before.steps + [:word(word)]
    and forecast.hold_for(tides, before)
}

spec fn is_lost(state: Survey, patch: Patch) -> Bool {
  state.chart.marked.has(patch)
    and state.land.depth[patch] > 0
    and survey.is_unsampled(state.played, patch)
}

// The marked patches that a word's rain would drown unsampled.
pub fn endangered(survey: Survey, tides: [Tide], word: [Patch]) -> List<Patch> {
  claim every after: Survey {
    if comes_of(after, survey, word, tides) {
      every patch: Patch { result.has(patch) == is_lost(after, patch) }
    }
  }

  letters = survey.letters_spelled() + word.size
  prove every after: Survey {
    if comes_of(after, survey, word, tides) {
      every patch in 0..tides.size {
        (after.land.depth[patch] > 0) == (tides[patch].closes <= letters)
      }
    }
  } by {
    forecast.tides_come_true(tides, survey, after)
  }

  survey.wanted().filter(patch => not word.has(patch) and tides[patch].closes <= letters)
}

// The unsampled marked patches that are never on the shore when a word begins.
pub fn out_of_reach(survey: Survey, tides: [Tide]) -> List<Patch> {
  claim every patch: Patch {
    result.has(patch)
      == (survey.wanted().has(patch) and not tides[patch].is_usable(survey.letters_spelled()))
  }

  // Nobody is warned of a letter that more words could still reach.
  claim every dammed: Survey {
    every later: Survey {
      if dammed.played == survey.played
          and forecast.hold_for(tides, dammed)
          and later.follows(dammed) {
        if later.shore() returns shore {
          every patch in result { not shore.has(patch) }
        }
      }
    }
  }

  now = survey.letters_spelled()
  survey.wanted().filter(patch => tides[patch].is_out_of_reach(now))
}
