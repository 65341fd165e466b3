import time
import ./progress { Attempt }
import ./survey { Step }

// These are real games. The words are PART, SHORE and WING, and ZOO.
fn four_lakes() -> Progress {
  day = time.Date.parse("2027-01-09") else panic("not a date")
  on_ontario: List<Step> = [:word([38, 41, 40, 30, 31]), :dam(21), :word([23, 24, 21, 32])]
  attempts: List<Attempt> = [
    Attempt(:charted(6), [:word([26, 47, 53, 34])], 3),
    Attempt(:charted(1), [], 1),
    Attempt(:charted(0), on_ontario, 2),
    Attempt(:daily(day), [:word([57, 33, 58])], 0),
  ]
  Progress { site: :charted(6), attempts }
}

// Every way to lose the text's start, its end or one character, or to add or change a character.
fn damaged_copies(text: Str) -> List<Text> {
  var copies = List<Text>()
  for at in 0..text.size {
    copies.extend([Text(text[..at]), Text(text[at + 1..]), "{text[..at]}{text[at + 1..]}"])
    for stray in `{}[]":,\-x0146`.chars {
      copies.extend(["{text[..at]}{stray}{text[at..]}", "{text[..at]}{stray}{text[at + 1..]}"])
    }
  }

  copies
}

fn opened(text: Str) -> Progress { read_save(text) else Progress {} }

fn keeps(found: Progress, attempt: Attempt) -> Bool {
  kept = found.attempt_at(attempt.site)
  kept.steps() == attempt.steps() and kept.stars >= attempt.stars
}

test "no damage to one lake's entry costs another lake a step or a star, or opens another lake" {
  set_time_limit(120s)
  saved = four_lakes()
  victim = saved.attempts[each(0..4)]
  for entry in damaged_copies(json.encode(victim)) {
    found = opened(json.encode(saved).replace(json.encode(victim), entry))
    is_harmless = saved.attempts.all(attempt => attempt == victim or keeps(found, attempt))
    expect (entry, is_harmless, found.site) == (entry, true, saved.site)
  }
}

test "whatever becomes of the rest of the text, every entry that's whole is kept" {
  set_time_limit(120s)
  saved = four_lakes()
  for text in damaged_copies(json.encode(saved)) {
    found = opened(text)
    whole = saved.attempts.filter(attempt => text.contains(json.encode(attempt)))
    expect (text, whole.all(attempt => keeps(found, attempt))) == (text, true)
  }
}
