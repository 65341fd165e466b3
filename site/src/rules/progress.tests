test "starting again keeps the stars, and leaves other lakes alone" {
  var progress = Progress {}
  progress.record(Attempt { site: :charted(1), played: [[1, 2, 3]], stars: 3 })
  progress.record(Attempt { site: :charted(2), played: [[4, 5, 6]], stars: 1 })
  progress.record(Attempt { site: :charted(1) })
  expect progress.attempt_at(:charted(1)) == Attempt { site: :charted(1), stars: 3 }
  expect progress.attempt_at(:charted(2)).played == [[4, 5, 6]]
  expect progress.attempts.size == 2
}

test "a new uncharted lake replaces the last, and doesn't inherit its stars" {
  var progress = Progress {}
  progress.record(Attempt { site: :uncharted(1), stars: 3 })
  progress.record(Attempt { site: :uncharted(2) })
  expect progress.attempts == [Attempt { site: :uncharted(2) }]
}
