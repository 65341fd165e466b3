// What the browser remembers between visits.
import json { Json }
import ./grid { Patch }
import ./mission { Site, Stars }
import ./survey { Step, Word }

// The building of a dam, or with `is_off` its taking down. `step` is its place among all the steps,
// from 0.
pub data SavedDam { step: Size, patch: Patch, is_off: Bool = false }
pub SavedDam is Json

// The words and dams are those of the attempt in hand, and the stars are the best of any attempt.
// The dams have a list of their own, so that a tab with the page from before them can still read
// the save, and doesn't start afresh.
pub data Attempt {
  site: Site,
  played: List<Word> = [],
  dams: List<SavedDam> = [],
  stars: Stars = 0,
}

pub Attempt is Json

// The lists have just these steps' words and dams, with each dam at its place.
spec fn spell_out(played: [Word], dams: [SavedDam], steps: [Step]) -> Bool {
  played.size + dams.size == steps.size
    and dams.size == dams_before(steps, steps.size)
    and (every at in 0..steps.size {
      before = dams_before(steps, at)
      match steps[at] {
        :word(word) =>
          played.get(at - before) == word and (before >= dams.size or dams[before].step > at)
        :dam(patch) | :dam_off(patch) => before < dams.size
          and dams[before].step == at
          and dams[before].patch == patch
          and dams[before].is_off == (steps[at] is :dam_off(_))
      }
    })
}

spec fn dams_before(steps: [Step], at: Int) -> Int {
  steps[..at].count(step => step is not :word(_))
}

pub fn Attempt.new(site: Site, steps: [Step], stars: Stars) -> Attempt {
  claim result.steps() == steps
  claim result.site == site
    and result.stars == stars
    and spell_out(result.played, result.dams, steps)

  var played = List<Word>(), dams = List<SavedDam>()
  for at, step in steps {
    match step {
      :word(word) => played.push(word)
      :dam(patch) => dams.push(SavedDam { step: at, patch })
      :dam_off(patch) => dams.push(SavedDam { step: at, patch, is_off: true })
    }
  }

  Attempt { site, played, dams, stars }
}

// Puts each dam in its place among the words. If a damaged save has one that's out of place, the
// steps end where that's found.
pub fn Attempt.steps(self) -> List<Step> {
  // Whatever steps were saved are the ones that are read back.
  claim every saved: List<Step> {
    if spell_out(@played, @dams, saved) { result == saved }
  }

  var steps = List<Step>(), dams_done = 0
  loop {
    invariant every saved: List<Step> {
      if spell_out(@played, @dams, saved) {
        steps.size <= saved.size
          and steps == saved[..steps.size]
          and dams_done == dams_before(saved, steps.size)
      }
    }

    if @dams.get(dams_done) is some(dam) and dam.step <= steps.size {
      if dam.step < steps.size { return steps }
      steps.push(if dam.is_off { :dam_off(dam.patch) } else { :dam(dam.patch) })
      dams_done += 1
    } else {
      steps.push(:word(@played.get(steps.size - dams_done) else return steps))
    }
  }
}

// It has a step that these don't, and so isn't just what Undo or Restart leaves of them.
fn Attempt.adds_to(self, earlier: [Step]) -> Bool {
  steps = @steps()
  steps.size > earlier.size or steps != earlier[..steps.size]
}

pub data Progress {
  site: Site = :charted(0),
  attempts: List<Attempt> = [],
  // Some of the save couldn't be read, and no step has been taken since.
  was_damaged: Bool = false,
}

pub Progress is Json

pub fn Progress.attempt_at(self, site: Site) -> Attempt {
  claim result.site == site
  claim if @attempts.any(attempt => attempt.site == site) {
    @attempts.has(result)
  } else {
    result.played.is_empty() and result.dams.is_empty() and result.stars == 0
  }

  @attempts.first_where(attempt => attempt.site == site) else Attempt { site }
}

// The daily and uncharted lakes that have been played, the latest first.
pub fn Progress.generated_sites(self) -> List<Site> {
  claim every site: Site {
    result.has(site) == (site is not :charted(_) and @attempts.any(attempt => attempt.site == site))
  }

  @attempts.map(attempt => attempt.site).filter(site => site is not :charted(_))
}

// Takes in what could be read of a damaged save. A tab that was open before the damage still has
// the lakes that couldn't be, and keeps them.
pub fn Progress.take_in(edit self, salvaged: Progress) {
  claim every site: Site {
    is_salvaged = salvaged.attempts.any(attempt => attempt.site == site)
    @attempt_at(site)
      == if is_salvaged { salvaged.attempt_at(site) } else { (old self).attempt_at(site) }
  }

  found = Set.of(salvaged.attempts.map(attempt => attempt.site))
  kept = @attempts.filter(attempt => not found.has(attempt.site))
  self = Progress { ..salvaged, attempts: salvaged.attempts + kept }
}

// Records an attempt, and makes its site the one to come back to. `seen` is what the caller
// believes to be saved there. If another tab has saved other steps since, this returns false.
pub fn Progress.record(edit self, attempt: Attempt, seen: [Step]) -> Bool {
  // Words and dams are never replaced by someone who hasn't seen them.
  claim result == ((old self).attempt_at(attempt.site).steps() == seen)
  claim result or identical(self, old self)

  claim if result {
    @site == attempt.site
      and @attempt_at(attempt.site).played == attempt.played
      and @attempt_at(attempt.site).dams == attempt.dams
      and @attempt_at(attempt.site).stars
        == max(attempt.stars, (old self).attempt_at(attempt.site).stars)
  }

  // Nothing that a player does at one lake costs them a word, a dam or a star at another.
  claim every other: Site {
    if other != attempt.site { @attempt_at(other) == (old self).attempt_at(other) }
  }

  // Only a new step ends the news of damage.
  claim @was_damaged == (old @was_damaged and not (result and attempt.adds_to(seen)))

  earlier = @attempt_at(attempt.site)
  if earlier.steps() != seen { return false }

  stars = max(attempt.stars, earlier.stars)
  @attempts.retain(other => other.site != attempt.site)
  @attempts.insert(0, Attempt { ..attempt, stars })
  @site = attempt.site
  if attempt.adds_to(seen) { @was_damaged = false }
  true
}
