// Reads the text that the browser has kept, whether it's whole or damaged.
import json { Json }
import ./mission { Mission, Site }
import ./progress { Attempt, Progress }
import ./survey { Survey }

// Returns none if the text is damaged. It may then still be good JSON, in which an entry is out of
// its list or names another entry's lake.
pub fn read_whole(text: Str) -> Progress? {
  whole = try json.try_decode<Progress>(text)
  lakes = Set.of(whole.attempts.map(attempt => attempt.site)).size
  if lakes < max(whole.attempts.size, entries_in(text).size) { return none }
  whole
}

// All that can be read of a damaged text.
pub fn salvage(text: Str) -> Progress {
  var by_site = Map<Site, List<Attempt>>()
  for entry in entries_in(text) { by_site.get_or_insert(entry.site, []).push(entry) }

  Progress {
    site: open_site(text) else :charted(0),
    attempts: by_site.map((site, entries) => own_entry(site, entries)),
    was_damaged: true,
  }
}

// Tries each pair of braces, so that an entry is found whatever is round it. No string in a save
// has a brace, and heeding quotes would let a stray one hide all that follows.
fn entries_in(text: Str) -> List<Attempt> {
  var entries = List<Attempt>(), starts = List<Size>()
  for at, byte in text.bytes {
    if byte == '{' { starts.push(at) }
    if byte == '}' and starts.pop() is some(start) {
      // The save itself has a site too, and would pass for an entry.
      if text[..start].is_blank() and text[at + 1..].is_blank() { continue }
      entries.push(json.try_decode<Attempt>(text[start..=at]) else continue)
    }
  }

  entries
}

data Heading { site: Site }
Heading is Json

// The open lake is written first, so it can be read even if the rest isn't JSON.
fn open_site(text: Str) -> Site? {
  (json.try_decode<Heading>(text) else try json.try_decode<Heading>(text.cut('}').0 + "}}")).site
}

// Of several entries that name one lake, its own is the one whose steps can be taken there.
fn own_entry(site: Site, entries: [Attempt]) -> Attempt {
  if entries is [only] { return only }

  chart = Mission(site).chart
  fitting = entries.filter(it => Survey.replay(chart, it.steps()).steps == it.steps())
  likely = if fitting.is_empty() { entries } else { fitting }
  longest = likely.max_by(it => (it.played.size, it.dams.size)) else panic("there's no entry")
  Attempt { ..longest, stars: likely.map(it => it.stars).max() else panic("there's no entry") }
}
