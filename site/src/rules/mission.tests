test "every lake of the expedition can be finished in par, with everyday words" {
  mission = Mission(:charted(LakeNumber(each(0..9))))
  start = Survey(mission.chart)
  plan = planner.plan(start, mission.tides, words.everyday) else panic("there's no plan")
  finished = Survey.replay(mission.chart, plan)
  expect finished.status() == :complete and finished.played.size == mission.par
}

test "the pars are those that the lakes were chosen for" {
  pars = List.filled_by(lakes.all.size, number => Mission(:charted(LakeNumber(number))).par)
  expect pars == [4, 4, 4, 5, 6, 5, 5, 7, 9]
}

test "Bolsena's note is true" {
  mission = Mission(:charted(4))
  last = mission.chart.marked.max_by(patch => mission.tides[patch].closes) else panic("no marks")
  expect mission.tides[last].length() == 2
}

test "each day has a lake of its own" {
  today = time.Date.parse("2027-01-09") else panic("not a date")
  tomorrow = today.plus_days(1) else panic("not a date")
  expect Mission(:daily(today)).chart != Mission(:daily(tomorrow)).chart
}

expect Site.charted(0).next() == Site.charted(1)
expect Site.charted(8).next() is none and Site.uncharted(0).next() is none
expect [3, 4, 5, 6, 7].map(word_count => stars(word_count, 4)) == [3, 3, 2, 2, 1]

test "following the hints finishes every lake in par" {
  mission = Mission(:charted(LakeNumber(each(0..9))))
  var survey = Survey(mission.chart)
  while survey.status() == :under_way {
    survey.play(planner.suggest(survey, mission.tides) else panic("the hints ran out"))
  }

  expect survey.status() == :complete and survey.played.size == mission.par
}
