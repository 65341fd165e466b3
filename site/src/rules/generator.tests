import ./fixtures { after_words }

test "a generated chart can be finished with everyday words" {
  generated = generate(each(0..12))
  tides = forecast.forecast(generated.land, generated.probe, generated.rainfall)
  plan = planner.plan(Survey(generated), tides, words.everyday) else panic("there's no plan")
  expect after_words(generated, plan).status() == :complete
  expect plan.size >= 3 and Set.of(generated.spell(generated.marked).bytes).size == 5
}

test "a seed always gives the same chart, and another gives another" {
  expect generate(7) == generate(7)
  expect generate(7) != generate(8)
}
