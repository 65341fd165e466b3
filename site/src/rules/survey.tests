import ./fixtures { after_words, cat, cove, sea, seat, tax, ten }

test "the shore is the dry ground that touches the probe's lake" {
  survey = Survey(cove())
  expect survey.chart.spell(survey.shore()) == "atscen"
}

test "a word samples its marked letters, and brings rain for each letter" {
  var survey = Survey(Chart { ..cove(), rainfall: 2 })
  survey.play(cat)
  expect survey.land.depth.sum() == 7 and survey.wanted() == [2]
}

test "a word's rain falls on the probe's lake and no other, and leaves by the lowest rim" {
  // Two units fill the lake to the height of C, and the third runs over it to H.
  var survey = Survey(cove())
  survey.play(sea)
  expect survey.land.depth == [0, 0, 0, 0, 0, 3, 0, 1, 0, 0, 0, 0, 0]

  // One more fills the hollow, and then the probe's lake is the first to rise.
  survey.play(ten)
  expect survey.land.depth == [0, 0, 0, 0, 0, 4, 0, 3, 0, 0, 0, 0, 0]
}

test "ground beside another lake isn't shore until the lakes merge" {
  survey = after_words(cove(), [cat, sea])
  expect survey.land.is_wet(7) and survey.refusal(tax) == :off_shore

  var merged = after_words(cove(), [cat, seat])
  expect merged.chart.spell(merged.shore()) == "atxosientd"
  merged.play(tax)
  expect merged.status() == :complete
}

test "a letter counts even if its own word's rain drowns it" {
  survey = after_words(cove(), [seat, cat])
  expect survey.land.is_wet(6) and survey.is_sampled(6) and survey.status() == :under_way
}

test "the survey is lost when a marked letter goes under unsampled" {
  expect after_words(cove(), [sea, ten]).status() == :under_way
  lost = after_words(cove(), [seat, ten])
  expect lost.status() == :lost and lost.refusal(tax) == :ended
}

test "each kind of bad word is refused for its own reason" {
  survey = after_words(cove(), [cat, seat])
  expect survey.refusal([6, 0, 10]) == :off_shore
  expect survey.refusal([99, 0, 10]) == :off_shore
  expect survey.refusal([1, 9, 10, 1]) == :patch_reused
  expect survey.refusal([1, 9, 10, 11]) is none
  expect survey.refusal([0, 1]) == :too_short
  expect survey.refusal([4, 1, 0, 11, 8, 3, 10, 9, 12]) == :too_long
  expect survey.refusal([10, 1, 9]) == :unknown
  expect survey.refusal([4, 9, 0, 11]) == :repeated
}

test "a replay stops at a word that's refused" {
  expect after_words(cove(), [cat, tax, sea]).played == [cat]
}

test "replaying the first words of a won or lost survey gives the survey that stood then" {
  played: List<Word> = each([cat, seat, tax], [seat, ten])
  var survey = Survey(cove())
  for at, word in played {
    expect after_words(cove(), played[..at]) == survey
    survey.play(word)
  }

  expect survey.status() != :under_way and after_words(cove(), played + [sea]) == survey
}

test "a dam raises one patch by 4, and changes no depth and no letter of the shore" {
  before = after_words(cove(), [cat])
  var survey = copy before
  survey.change_dam(6)
  expect survey.land.ground == [6, 7, 4, 8, 7, 0, 7, 1, 9, 6, 7, 8, 8]
  expect survey.land.depth == before.land.depth and survey.shore() == before.shore()
  expect survey.played == [cat] and survey.dams_left() == 1
}

test "a dam on the rim holds back the rain that would have spilled, until it's covered" {
  // The lake stands at 3. It rises to 6, covers A and E, and then spills over the dam at 7.
  var survey = Survey.replay(cove(), [:word(cat), :dam(6), :word(sea)])
  expect survey.land.depth == [0, 0, 0, 0, 0, 6, 0, 1, 0, 0, 0, 0, 0]
  survey.play(ten)
  expect survey.land.depth == [1, 0, 0, 0, 0, 7, 0, 1, 0, 1, 0, 0, 0]

  stormy = Chart { ..cove(), marked: [8], rainfall: 9 }
  covered = Survey.replay(stormy, [:dam(6), :word(seat)])
  expect covered.land.is_wet(6) and covered.dams_left() == 1
}

test "each kind of bad dam is refused for its own reason" {
  survey = Survey.replay(cove(), [:dam(0)])
  expect survey.dam_refusal(each(2, 3, 5, 99)) == :off_shore
  expect survey.dam_refusal(6) == :unsampled
  expect survey.dam_refusal(0) is none and survey.dam_step(0) == :dam_off(0)
  expect survey.dam_refusal(1) is none and survey.dam_step(1) == :dam(1)
  expect Survey.replay(cove(), [:dam(0), :dam(1)]).dam_refusal(4) == :none_left(:one_can_come_down)
  expect after_words(cove(), [seat, ten]).dam_refusal(4) == :ended
  expect after_words(cove(), [cat, seat, tax]).dam_refusal(4) == :ended
}

test "a replay stops at a dam that's refused" {
  steps: List<Step> = [:dam(0), :word(cat), :dam(1), :dam(4), :word(sea)]
  expect Survey.replay(cove(), steps).steps == steps[..3]
}

test "a dam that's taken down leaves the land as it was, and can be built again" {
  before = after_words(cove(), [cat])
  var survey = Survey.replay(cove(), [:word(cat), :dam(0), :dam(6)])
  survey.change_dam(6)
  expect survey.dams == [0] and survey.dams_left() == 1
  survey.change_dam(0)
  expect survey.land == before.land and survey.played == [cat] and survey.dams_left() == 2
  survey.change_dam(each(6, 1))
  expect survey.dams_left() == 1 and survey.dams_built() == 3
}

test "a dam comes down with the lake one unit above its old height, but not two" {
  // C's height is 3, and the lake starts at 1 and rises by one with each letter.
  var at_four = Survey.replay(Chart { ..cove(), marked: [8] }, [:dam(6), :word(cat)])
  at_five = Survey.replay(at_four.chart, [:dam(6), :word(seat)])
  expect at_five.land.surface(5) == 5 and at_five.dam_refusal(6) == :holding_back
  at_four.change_dam(6)
  expect at_four.land.ground[6] == 3 and at_four.land.depth[5..=7] == [4, 0, 0]

  // The next rain runs over C to the hollow at H.
  at_four.play(sea)
  expect at_four.land.depth[5..=7] == [4, 0, 3]
}

test "a dam can't be taken down if it's covered, or the survey is over" {
  stormy = Chart { ..cove(), marked: [8], rainfall: 9 }
  expect Survey.replay(stormy, [:dam(6), :word(seat)]).dam_refusal(6) == :off_shore
  ended = Survey.replay(cove(), [:dam(1), :word(cat), :word(seat), :word(tax)])
  expect ended.dam_refusal(1) == :ended
}

test "a replay never takes a second dam on a patch for a taking down, or the reverse" {
  expect Survey.replay(cove(), [:dam(0), :dam(0)]).steps == [:dam(0)]
  expect Survey.replay(cove(), [:dam(0), :dam_off(each(1, 5, 99))]).steps == [:dam(0)]
}
