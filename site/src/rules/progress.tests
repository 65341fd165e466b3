import time

test "starting again keeps the stars, and leaves other lakes alone" {
  var progress = Progress {}
  expect progress.record(Attempt { site: :charted(1), played: [[1, 2, 3]], stars: 3 }, [])
  expect progress.record(Attempt { site: :charted(2), played: [[4, 5, 6]], stars: 1 }, [])
  expect progress.record(Attempt { site: :charted(1) }, [:word([1, 2, 3])])
  expect progress.attempt_at(:charted(1)) == Attempt { site: :charted(1), stars: 3 }
  expect progress.attempt_at(:charted(2)).played == [[4, 5, 6]]
  expect progress.attempts.size == 2
}

test "a new uncharted lake leaves the last, and doesn't inherit its stars" {
  var progress = Progress {}
  expect progress.record(Attempt { site: :uncharted(1), stars: 3 }, [])
  expect progress.record(Attempt { site: :uncharted(2) }, [])
  expect progress.attempts
    == [Attempt { site: :uncharted(2) }, Attempt { site: :uncharted(1), stars: 3 }]
}

test "a new daily lake leaves the lakes of every kind alone" {
  today = time.Date.parse("2027-01-09") else panic("not a date")
  tomorrow = today.plus_days(1) else panic("not a date")
  charted = Attempt { site: :charted(0), played: [[1, 2, 3]], stars: 1 }
  uncharted = Attempt { site: :uncharted(0), played: [[4, 5, 6]], stars: 2 }
  daily = Attempt { site: :daily(today), stars: 3 }
  var progress = Progress {}
  for attempt in [charted, daily, uncharted] { expect progress.record(attempt, []) }

  expect progress.record(Attempt { site: :daily(tomorrow) }, [])
  expect progress.attempts == [Attempt { site: :daily(tomorrow) }, uncharted, daily, charted]
}

test "a word in a tab that was left open on yesterday's lake leaves today's words and stars" {
  today = time.Date.parse("2027-01-09") else panic("not a date")
  yesterday = today.plus_days(-1) else panic("not a date")
  finished = Attempt { site: :daily(today), played: [[1, 2, 3]], stars: 3 }
  var progress = Progress {}
  expect progress.record(finished, [])
  expect progress.record(Attempt { site: :daily(yesterday), played: [[4, 5, 6]] }, [])
  expect progress.attempt_at(:daily(today)) == finished
}

test "any steps are read back as they were saved" (steps: List<Step>) {
  expect json.decode<Attempt>(json.encode(Attempt(:charted(0), steps, 0))).steps() == steps
}

// Reads a save of the words [1] and [2], with dams on 7 and 8 at these places.
fn steps_with_dams_at(first: Size, second: Size) -> List<Step> {
  dams = [SavedDam { step: first, patch: 7 }, SavedDam { step: second, patch: 8 }]
  Attempt { site: :charted(0), played: [[1], [2]], dams }.steps()
}

test steps_with_dams_at {
  0, 3  => [:dam(7), :word([1]), :word([2]), :dam(8)]
  1, 2  => [:word([1]), :dam(7), :dam(8), :word([2])]
  1, 1  => [:word([1]), :dam(7)]
  1, 99 => [:word([1]), :dam(7), :word([2])]
}

test "a save is refused if another tab has built a dam since, or built it at another time" {
  var progress = Progress {}
  expect progress.record(Attempt(:charted(0), [:word([1, 2, 3]), :dam(7)], 0), [])
  expect not progress.record(Attempt { site: :charted(0) }, [:word([1, 2, 3])])
  expect not progress.record(Attempt { site: :charted(0) }, [:dam(7), :word([1, 2, 3])])
  expect progress.record(Attempt { site: :charted(0) }, [:word([1, 2, 3]), :dam(7)])
}

fn is_still_damaged(steps: [Step]) -> Bool {
  seen: List<Step> = [:dam(7), :dam(8)]
  var progress = Progress { attempts: [Attempt(:charted(0), seen, 0)], was_damaged: true }
  expect progress.record(Attempt(:charted(0), steps, 0), seen)
  progress.was_damaged
}

// In the last, the rules had refused the saved steps, and a new one takes their place.
test is_still_damaged {
  []                              => true
  [:dam(7)]                       => true
  [:dam(7), :dam(8), :dam_off(7)] => false
  [:dam(9)]                       => false
}
