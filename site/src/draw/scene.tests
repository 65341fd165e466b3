import ../rules/fixtures { after_words, cat, cove, seat }

fn after_frames(take scene: Scene, survey: Survey, frames: Int) -> Scene {
  for _ in 0..frames { scene.advance(0.05, survey, false) }
  scene
}

test "the scene rains a little at a time, and ends with the survey's own lakes" {
  survey = after_words(cove(), [cat, seat])
  midway = after_frames(Scene(Survey(cove())), survey, 11)
  expect midway.land.depth.sum() == 3 and midway.storm > 0.5

  settled = after_frames(midway, survey, 100)
  expect settled.land == survey.land and settled.storm < 0.01 and settled.effects == []
  expect every patch in 0..13 { (settled.depth(patch) > 0.4) == survey.land.is_wet(patch) }
  expect every patch in 0..13 { (settled.light[patch] > 0.5) == survey.shore().has(patch) }
}

test "a spill shows as a stream over the rim" {
  scene = after_frames(Scene(Survey(cove())), after_words(cove(), [cat]), 18)
  expect scene.effects.map(effect => effect.kind) == [:sample(6), :splash(7), :stream([5, 6, 7])]
}

test "a long gap between frames doesn't bring extra rain" {
  survey = after_words(cove(), [cat])
  var scene = Scene(Survey(cove()))
  scene.advance(3600.0, survey, true)
  expect scene.land == survey.land
}

test "taking a word back while its rain is falling takes the rain back" {
  raining = after_frames(Scene(Survey(cove())), after_words(cove(), [cat, seat]), 30)
  earlier = after_words(cove(), [cat])
  expect after_frames(raining, earlier, 1).land == earlier.land
}

test "a dam that's built or undone shows at once, even in the rain, with no liquid on it" {
  (plain, dammed) = (after_words(cove(), [cat]), Survey.replay(cove(), [:word(cat), :dam(6)]))
  built = after_frames(after_frames(Scene(Survey(cove())), plain, 6), dammed, 1)
  expect built.land == dammed.land and built.dams == [6] and built.depth(6) == 0.0
  undone = after_frames(built, plain, 1)
  expect undone.land == plain.land and undone.dams == [] and undone.depth(6) == 0.0
}

test "the scene follows a survey whose dam was built at another time" {
  chart = Chart { ..cove(), marked: [2] }
  early = Survey.replay(chart, [:dam(6), :word(cat)])
  late = Survey.replay(chart, [:word(cat), :dam(6)])
  expect early.land != late.land and after_frames(Scene(early), late, 1).land == late.land
}
