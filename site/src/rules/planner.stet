// Finds a short way to finish a survey, for pars and hints.
import ../words/words
import ./chart { Chart }
import ./forecast { Tide }
import ./grid { Patch }
import ./survey { Survey, Word }

part proofs/planner

// The patches that a word can use, in the order in which a typed letter should take them: wanted
// ones first, and of those, the one that goes under soonest.
pub fn by_preference(shore: [Patch], wanted: [Patch], tides: [Tide]) -> List<Patch> {
  claim is_permutation(result, shore)

  shore.sorted_by(patch => (not wanted.has(patch), tides[patch].closes))
}

// Returns the first of the choices that has the letter and isn't in the word already.
pub fn patch_for(chart: Chart, choices: [Patch], word: [Patch], letter: u8) -> Patch? {
  claim if result is some(patch) {
    choices.has(patch) and chart.letters[patch] == letter and not word.has(patch)
  }

  claim if result is none {
    every patch in choices { chart.letters[patch] != letter or word.has(patch) }
  }

  choices.first_where(patch => chart.letters[patch] == letter and not word.has(patch))
}

// The word has the text's letters, each on a patch of its own.
spec fn spells(chart: Chart, word: [Patch], text: Str) -> Bool {
  word.size == text.size and every at in 0..word.size {
    word[at] < chart.letters.size
      and chart.letters[word[at]] == text[at]
      and every earlier in 0..at { word[earlier] != word[at] }
  }
}

pub fn patches_for(chart: Chart, choices: [Patch], text: Str) -> Word? {
  claim if result is some(word) {
    (every patch in word { choices.has(patch) }) and spells(chart, word, text)
  }

  var word = Word()
  for letter in text.bytes { word.push(try patch_for(chart, choices, word, letter)) }
  word
}

// Words of one length that sample the same patches lead to the same position.
data Move { length: Int, samples: List<Patch> }
data Position { letters_spelled: Int, wanted: List<Patch> }

spec fn differ(chart: Chart, word: [Patch], other: [Patch]) -> Bool {
  chart.letters_of(word) != chart.letters_of(other)
}

// By the tides, the word is on the shore once `now` letters have been spelled. It's in the
// vocabulary, and the survey hasn't had it.
spec fn is_spelled_at(
  survey: Survey,
  tides: [Tide],
  vocabulary: [Str],
  now: Int,
  word: [Patch],
) -> Bool {
  opaque

  (every patch in word {
    patch < tides.size and tides[patch].opens <= now < tides[patch].closes
  })
    and (any text in vocabulary { spells(survey.chart, word, text) })
    and every other in survey.played { differ(survey.chart, other, word) }
}

spec fn is_still_wanted(start: Survey, planned: [Word], patch: Patch) -> Bool {
  start.chart.marked.has(patch)
    and survey.is_unsampled(start.played, patch)
    and survey.is_unsampled(planned, patch)
}

// By the tides, the survey is still under way after the planned words, and this one can come next.
spec fn can_be_next(
  survey: Survey,
  tides: [Tide],
  vocabulary: [Str],
  planned: [Word],
  word: [Patch],
) -> Bool {
  opaque

  now = survey.played.sum(each => each.size) + planned.sum(each => each.size)
  is_spelled_at(survey, tides, vocabulary, now, word)
    and (every other in planned { differ(survey.chart, other, word) })
    and (any patch in survey.chart.marked { is_still_wanted(survey, planned, patch) })
    and every patch in survey.chart.marked {
      if is_still_wanted(survey, planned, patch) {
        patch < tides.size and now < tides[patch].closes
      }
    }
}

spec fn can_be_played(survey: Survey, tides: [Tide], vocabulary: [Str], planned: [Word]) -> Bool {
  every at in 0..planned.size {
    can_be_next(survey, tides, vocabulary, planned[..at], planned[at])
  }
}

spec fn finishes(survey: Survey, tides: [Tide], vocabulary: [Str], planned: [Word]) -> Bool {
  can_be_played(survey, tides, vocabulary, planned)
    and every patch in survey.chart.marked { not is_still_wanted(survey, planned, patch) }
}

// Returns words from the vocabulary that finish the survey, as few as a breadth-first search finds.
// It follows only one way to each position, so in rare cases the rule against repeating a word
// hides a plan from it.
pub fn plan(survey: Survey, tides: [Tide], vocabulary: [Str]) -> List<Word>? {
  require tides.size == survey.land.size()
  claim if result is some(found) { finishes(survey, tides, vocabulary, found) }

  start = Position { letters_spelled: survey.letters_spelled(), wanted: survey.wanted() }
  var moves = Map<Int, Map<Move, List<Word>>>()
  var seen = Set.of([start])
  var queue = Deque<(Position, List<Word>)>()
  queue.push_back((start, []))
  while queue.pop_front() is some((position, so_far)) {
    invariant every entry in queue.items() { leads_to(survey, tides, vocabulary, entry.1, entry.0) }
    invariant every letters, known in moves { are_moves(survey, tides, vocabulary, letters, known) }

    prove leads_to(survey, tides, vocabulary, so_far, position)
    now = position.letters_spelled
    if position.wanted.is_empty() { return so_far }
    if position.wanted.any(patch => tides[patch].closes <= now) { continue }
    if not moves.has(now) { moves[now] = moves_at(survey, tides, vocabulary, now) }

    for move, choices in moves[now] {
      next = position.after(move)
      if seen.has(next) { continue }
      word = choices.first_where(word => is_new(survey.chart, so_far, word)) else continue
      proof one_more_word(survey, tides, vocabulary, so_far, position, move, word, next)
      seen.add(next)
      queue.push_back((next, so_far + [word]))
    }
  }

  none
}

// A plan works in the real game, with no more dams: each of its words is accepted in turn, and then
// the survey is complete. That the vocabularies have only words that the game accepts is left to
// words.tests.
pub proof fn plans_come_true(
  start: Survey,
  tides: [Tide],
  vocabulary: [Str],
  found: [Word],
  done: Size,
  reached: Survey,
) {
  require forecast.hold_for(tides, start) and finishes(start, tides, vocabulary, found)
  require every text in vocabulary { 3 <= text.size <= 8 and words.is_word(text) }
  require done <= found.size and reached.follows(start)
  require reached.played == start.played + found[..done]
  claim if done < found.size {
    if reached.refusal(found[done]) returns refusal { refusal is none }
  }

  claim if done == found.size { reached.status() == :complete }

  if done < found.size {
    next_word_is_allowed(start, tides, vocabulary, found[..done], found[done], reached)
  }
}

fn Position.after(self, move: Move) -> Position {
  Position {
    letters_spelled: @letters_spelled + move.length,
    wanted: @wanted.filter(patch => not move.samples.has(patch)),
  }
}

fn is_new(chart: Chart, earlier: [Word], word: Word) -> Bool {
  claim if result {
    every other in earlier { differ(chart, other, word) }
  }

  not earlier.any(other => chart.spell(other) == chart.spell(word))
}

// Returns the unplayed words that can be spelled once `now` letters have been, grouped by effect.
fn moves_at(survey: Survey, tides: [Tide], vocabulary: [Str], now: Int) -> Map<Move, List<Word>> {
  require tides.size == survey.land.size()
  claim are_moves(survey, tides, vocabulary, now, result)

  wanted = survey.wanted()
  shore =
    by_preference(survey.land.patches_where(patch => tides[patch].is_open(now)), wanted, tides)
  played = survey.played.map(word => survey.chart.spell(word))
  var moves = Map<Move, List<Word>>()
  for text in vocabulary {
    invariant are_moves(survey, tides, vocabulary, now, moves)

    word = patches_for(survey.chart, shore, text) else continue
    if played.any(other => other == text) { continue }
    move = Move { length: word.size, samples: wanted.filter(patch => word.has(patch)) }
    prove survey.chart.letters_of(word) == text.bytes
    prove is_spelled_at(survey, tides, vocabulary, now, word)
    prove makes(survey, word, move)
    moves.get_or_insert(move, []).push(word)
  }

  moves
}

// Returns a word that leaves a way to finish. It's an everyday one if that's possible.
pub fn suggest(survey: Survey, tides: [Tide]) -> Word? {
  claim if result is some(word) {
    any found: List<Word> {
      found.first() == word
        and (finishes(survey, tides, words.everyday, found)
          or finishes(survey, tides, words.dictionary, found))
    }
  }

  (plan(survey, tides, words.everyday) else try plan(survey, tides, words.dictionary)).first()
}

// Returns as much of the word as the draft has right, and one more letter.
pub fn one_more_letter(word: [Patch], draft: [Patch]) -> Word {
  var size = 0
  while size < word.size and draft.get(size) == word[size] { size += 1 }
  word[..min(size + 1, word.size)]
}
