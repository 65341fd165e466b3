import ./chart { Letter }
import ./fixtures { after_words, cat, cove }
import ./forecast

fn plan_text(survey: Survey, vocabulary: [Str]) -> List<Text>? {
  tides = forecast.forecast(survey.chart.land, survey.chart.probe, survey.chart.rainfall)
  (try plan(survey, tides, vocabulary)).map(word => survey.chart.spell(word))
}

test "a plan has as few words as the vocabulary allows" {
  expect plan_text(Survey(cove()), ["cat", "sea", "seat", "tax"]) == ["cat", "seat", "tax"]
}

test "a plan doesn't repeat a word, of its own or of the player's" {
  expect plan_text(Survey(cove()), ["cat", "tax"]) is none
  started = after_words(cove(), [cat])
  expect plan_text(started, ["cat", "sea", "tax"]) is none
  expect plan_text(started, ["cat", "sea", "ten", "tax"]) == ["sea", "ten", "tax"]
}

test "a plan doesn't step over a short tide" {
  // Two of these words leave X under, and one leaves it off the shore.
  expect plan_text(Survey(cove()), ["ascent", "stance", "tax"]) is none
  expect plan_text(Survey(cove()), ["ascent", "stance", "sea", "tax"]) == ["ascent", "sea", "tax"]
}

test "a typed letter takes a wanted patch before a plain one" {
  marked_t = Chart { ..cove(), marked: [11] }
  tides = forecast.forecast(marked_t.land, 5, 1)
  choices = by_preference([0, 1, 9, 10, 11], [11], tides)
  expect patches_for(marked_t, choices, "tent") == [11, 9, 10, 1]
  expect patches_for(marked_t, choices, "teen") is none
}

test "among wanted patches, and among plain ones, the first to go under is preferred" {
  // The cove's patches 6, 2, 0, 1 and 3 have heights of 3, 4, 6, 7 and 8.
  tides = forecast.forecast(cove().land, 5, 1)
  expect by_preference([0, 1, 2, 3, 6], [0, 2], tides) == [2, 0, 6, 1, 3]
}

test "a hint uses a rare word if no everyday one will do" {
  // The shore has only F, E, the marked Z and three Qs.
  letters = "feqqqqzqqqqqq".bytes.map(letter => Letter(letter))
  survey = Survey(Chart { ..cove(), letters, marked: [6] })
  expect plan_text(survey, words.everyday) is none
  expect suggest(survey, forecast.forecast(cove().land, 5, 1)) == [0, 1, 6]
}

expect one_more_letter([1, 2, 3], []) == [1]
expect one_more_letter([1, 2, 3], [1, 9, 3, 4]) == [1, 2]
expect one_more_letter([1, 2, 3], [1, 2, 3, 4]) == [1, 2, 3]
