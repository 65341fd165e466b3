import ../rules/fixtures { after_words, cat, cove, sea, seat, ten }
import ../rules/forecast
import ../rules/survey { Survey, Word }

// The badges of the cove's X and C, which go under with the eleventh letter and the seventh.
fn badges_after(played: [Word]) -> List<Badge> {
  survey = after_words(cove(), played)
  tides = forecast.forecast(cove().land, 5, 1)
  wanted = survey.wanted()
  markers = Markers {
    tides,
    letters_spelled: survey.letters_spelled(),
    wanted,
    draft: [],
    letters_of_rain: 0,
    pointed_at: none,
    choosable: [],
    chosen: none,
  }

  survey.chart.marked.map(patch => markers.badge(patch))
}

test badges_after {
  []          => [:countdown("11"), :countdown("7")]
  [sea]       => [:countdown("8"), :countdown("4")]
  [sea, ten]  => [:countdown("5"), :countdown("1")]
  [seat, ten] => [:countdown("4"), :cross]
  [cat]       => [:countdown("8"), :check]
  [seat, cat] => [:countdown("4"), :check]
}

test "each patch that can be chosen shows its own height" {
  // A has a dam that can be taken down. T, S, C, E and N can take one, since C is sampled.
  survey = Survey.replay(cove(), [:word(cat), :dam(0)])
  (scene, choosable) = (Scene(survey), survey.choosable())
  markers = Markers {
    tides: [],
    letters_spelled: 3,
    wanted: [],
    draft: [],
    letters_of_rain: 0,
    pointed_at: none,
    choosable,
    chosen: none,
  }

  labels = markers.height_labels(scene)
  expect labels.map(label => label.text) == ["10", "7", "7", "3", "6", "7"]
  expect labels.map(it => it.center) == [0, 1, 4, 6, 9, 10].map(it => scene.top(it) + height_offset)
}
