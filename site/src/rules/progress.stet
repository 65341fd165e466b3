// What the browser remembers between visits.
import json { Json }
import ./mission { Site, Stars }
import ./survey { Word }

// The words are those of the attempt in hand, and the stars are the best of any attempt.
pub data Attempt { site: Site, played: List<Word> = [], stars: Stars = 0 }
pub Attempt is Json

pub data Progress { site: Site = :charted(0), attempts: List<Attempt> = [] }
pub Progress is Json

pub fn Progress.attempt_at(self, site: Site) -> Attempt {
  claim result.site == site
  claim if @attempts.any(attempt => attempt.site == site) {
    @attempts.has(result)
  } else {
    result.played.is_empty() and result.stars == 0
  }

  @attempts.first_where(attempt => attempt.site == site) else Attempt { site }
}

// The daily and uncharted lakes that have been played, the latest first.
pub fn Progress.generated_sites(self) -> List<Site> {
  claim every site: Site {
    result.has(site) == (site is not :charted(_) and @attempts.any(attempt => attempt.site == site))
  }

  @attempts.map(attempt => attempt.site).filter(site => site is not :charted(_))
}

// Records an attempt, and makes its site the one to come back to. `seen` is what the caller
// believes to be saved there. If another tab has saved other words since, this returns false.
pub fn Progress.record(edit self, attempt: Attempt, seen: [Word]) -> Bool {
  // Words are never replaced by someone who hasn't seen them.
  claim result == ((old self).attempt_at(attempt.site).played == seen)
  claim result or identical(self, old self)

  claim if result {
    @site == attempt.site
      and @attempt_at(attempt.site).played == attempt.played
      and @attempt_at(attempt.site).stars
        == max(attempt.stars, (old self).attempt_at(attempt.site).stars)
  }

  // Nothing that a player does at one lake costs them a word or a star at another.
  claim every other: Site {
    if other != attempt.site { @attempt_at(other) == (old self).attempt_at(other) }
  }

  earlier = @attempt_at(attempt.site)
  if earlier.played != seen { return false }

  stars = max(attempt.stars, earlier.stars)
  @attempts.retain(other => other.site != attempt.site)
  @attempts.insert(0, Attempt { ..attempt, stars })
  @site = attempt.site
  true
}
