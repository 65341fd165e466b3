import time
import ./ontario { shore_word, the_n, wing_word }
import ./progress { Attempt }
import ./survey { Step }

// These are real games. The words are PART, SHORE and WING, and ZOO.
fn four_lakes() -> Progress {
  day = time.Date.parse("2027-01-09") else panic("not a date")
  on_ontario: List<Step> = [:word(shore_word), :dam(the_n), :word(wing_word)]
  attempts: List<Attempt> = [
    Attempt(:charted(6), [:word([26, 47, 53, 34])], 3),
    Attempt(:charted(1), [], 1),
    Attempt(:charted(0), on_ontario, 2),
    Attempt(:daily(day), [:word([57, 33, 58])], 0),
  ]
  Progress { site: :charted(6), attempts }
}

// Every way to lose the text's start, its end or one character, or to add or change a character.
fn damaged_copies(text: Str) -> List<Text> {
  var copies = List<Text>()
  for at in 0..text.size {
    copies.extend([Text(text[..at]), Text(text[at + 1..]), "{text[..at]}{text[at + 1..]}"])
    for stray in `{}[]":,\-x0146`.chars {
      copies.extend(["{text[..at]}{stray}{text[at..]}", "{text[..at]}{stray}{text[at + 1..]}"])
    }
  }

  copies
}

fn opened(text: Str) -> Progress { read_whole(text) else salvage(text) }

fn keeps(found: Progress, attempt: Attempt) -> Bool {
  kept = found.attempt_at(attempt.site)
  kept.steps() == attempt.steps() and kept.stars >= attempt.stars
}

test "no damage to one lake's entry costs another lake a step or a star, or opens another lake" {
  set_time_limit(120s)
  saved = four_lakes()
  victim = saved.attempts[each(0..4)]
  for entry in damaged_copies(json.encode(victim)) {
    found = opened(json.encode(saved).replace(json.encode(victim), entry))
    is_harmless = saved.attempts.all(attempt => attempt == victim or keeps(found, attempt))
    expect (entry, is_harmless, found.site) == (entry, true, saved.site)
  }
}

test "whatever becomes of the rest of the text, every entry that's whole is kept" {
  set_time_limit(120s)
  saved = four_lakes()
  for text in damaged_copies(json.encode(saved)) {
    found = opened(text)
    whole = saved.attempts.filter(attempt => text.contains(json.encode(attempt)))
    expect (text, whole.all(attempt => keeps(found, attempt))) == (text, true)
  }
}

test "any save with one entry for each lake is read just as it was written" (saved: Progress) {
  sites = saved.attempts.map(attempt => attempt.site)
  if Set.of(sites).size == sites.size { expect read_whole(json.encode(saved)) == saved }
}

test "spaces, and fields that are missing or from a later release, aren't damage" {
  expect read_whole(" {json.pretty(json.encode(four_lakes()))}\n") is not none
  expect read_whole(each(`{}`, `{"site":{"charted":2}}`, `{"attempts":[],"theme":{"a":1}}`))
    is not none
}

test "a save with nothing that can be read starts afresh, and is known to be damaged" {
  text = each("", "nonsense", "null", "[]", `}{`, `{"site":{"char`, `{"attempts":7}`)
  expect opened(text) == Progress { was_damaged: true }
}

test "if it's unclear which lake was open, the first is, and every entry is kept" {
  saved = four_lakes()
  site = each(`{"charted":9}`, `{"daily":"2027-02-30"}`, "null", `{"charted":6`)
  text = `{"site":` + site + `,"attempts":` + json.encode(saved.attempts) + "}"
  expect opened(text) == Progress { attempts: saved.attempts, was_damaged: true }
}

test "an entry that names another's lake gives that lake neither its steps nor its stars" {
  saved = four_lakes()
  text = json.encode(saved).replace(`{"charted":6},"played"`, `{"charted":0},"played"`)
  found = opened(text)
  expect found.attempt_at(:charted(0)) == saved.attempts[2] and found.was_damaged
  expect found.attempt_at(:charted(6)) == Attempt { site: :charted(6) }
}

test "the open lake is found after the entries too" {
  expect opened(`{"attempts":[7],"site":{"charted":2}}`)
    == Progress { site: :charted(2), was_damaged: true }
}
