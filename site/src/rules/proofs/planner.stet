// What the planner's search keeps true of its moves and positions.
part of planner

spec fn makes(survey: Survey, word: [Patch], move: Move) -> Bool {
  opaque

  move.length == word.size and every patch: Patch {
    move.samples.has(patch) == (is_still_wanted(survey, [], patch) and word.has(patch))
  }
}

spec fn are_moves(
  survey: Survey,
  tides: [Tide],
  vocabulary: [Str],
  now: Int,
  moves: Map<Move, List<Word>>,
) -> Bool {
  every move, choices in moves {
    every word in choices {
      is_spelled_at(survey, tides, vocabulary, now, word) and makes(survey, word, move)
    }
  }
}

spec fn leads_to(
  survey: Survey,
  tides: [Tide],
  vocabulary: [Str],
  planned: [Word],
  position: Position,
) -> Bool {
  opaque

  can_be_played(survey, tides, vocabulary, planned)
    and position.letters_spelled
      == survey.played.sum(each => each.size) + planned.sum(each => each.size)
    and every patch: Patch {
      position.wanted.has(patch) == is_still_wanted(survey, planned, patch)
    }
}

proof fn one_more_word(
  survey: Survey,
  tides: [Tide],
  vocabulary: [Str],
  planned: [Word],
  position: Position,
  move: Move,
  word: Word,
  next: Position,
) {
  require leads_to(survey, tides, vocabulary, planned, position) and position.wanted.size > 0
  require every patch in position.wanted {
    patch < tides.size and position.letters_spelled < tides[patch].closes
  }

  require is_spelled_at(survey, tides, vocabulary, position.letters_spelled, word)
    and makes(survey, word, move)
  require every other in planned { differ(survey.chart, other, word) }
  require next.letters_spelled == position.letters_spelled + move.length
  require every patch: Patch {
    next.wanted.has(patch) == (position.wanted.has(patch) and not move.samples.has(patch))
  }

  claim leads_to(survey, tides, vocabulary, planned + [word], next)

  prove is_still_wanted(survey, planned, position.wanted[0])
}

proof fn next_word_is_allowed(
  start: Survey,
  tides: [Tide],
  vocabulary: [Str],
  planned: [Word],
  word: [Patch],
  reached: Survey,
) {
  require forecast.hold_for(tides, start)
  require can_be_next(start, tides, vocabulary, planned, word)
  require every text in vocabulary { 3 <= text.size <= 8 and words.is_word(text) }
  require reached.follows(start) and reached.played == start.played + planned
  require every patch in start.chart.marked {
    survey.is_unsampled(reached.played, patch) == is_still_wanted(start, planned, patch)
  }

  claim if reached.refusal(word) returns refusal { refusal is none }

  spec now = reached.played.sum(each => each.size)
  prove now == start.played.sum(each => each.size) + planned.sum(each => each.size)
  prove is_spelled_at(start, tides, vocabulary, now, word)
  forecast.tides_come_true(tides, start, reached)
  prove if reached.status() returns status { status == :under_way }
  prove if reached.shore() returns shore {
    every patch in word { shore.has(patch) }
  }

  prove if start.chart.spell(word) returns spelled {
    every text in vocabulary {
      if spells(start.chart, word, text) { spelled == text }
    }
  }

  prove if start.chart.spell(word) returns spelled { words.is_word(spelled) }
  prove every other in reached.played { differ(start.chart, other, word) }
}
