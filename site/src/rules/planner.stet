// Finds a short way to finish a survey, for pars and hints.
import ../words/words
import ./chart { Chart }
import ./forecast { Tide }
import ./grid { Patch }
import ./survey { Survey, Word }

// The patches that a word can use, in the order in which a typed letter should take them: wanted
// ones first, and of those, the one that goes under soonest.
pub fn by_preference(shore: [Patch], wanted: [Patch], tides: [Tide]) -> List<Patch> {
  shore.sorted_by(patch => (not wanted.has(patch), tides[patch].closes))
}

// Returns the first of the choices that has the letter and isn't in the word already.
pub fn patch_for(chart: Chart, choices: [Patch], word: [Patch], letter: u8) -> Patch? {
  claim if result is some(patch) {
    choices.has(patch) and chart.letters[patch] == letter and not word.has(patch)
  }

  claim if result is none {
    every patch in choices { chart.letters[patch] != letter or word.has(patch) }
  }

  choices.first_where(patch => chart.letters[patch] == letter and not word.has(patch))
}

pub fn patches_for(chart: Chart, choices: [Patch], text: Str) -> Word? {
  var word = Word()
  for letter in text.bytes { word.push(try patch_for(chart, choices, word, letter)) }
  word
}

// Words of one length that sample the same patches lead to the same position.
data Move { length: Int, samples: List<Patch> }
data Position { letters_spelled: Int, wanted: List<Patch> }

// Returns words from the vocabulary that finish the survey, as few as a breadth-first search finds.
// It follows only one way to each position, so in rare cases the rule against repeating a word
// hides a plan from it.
pub fn plan(survey: Survey, tides: [Tide], vocabulary: [Str]) -> List<Word>? {
  start = Position { letters_spelled: survey.letters_spelled(), wanted: survey.wanted() }
  var moves = Map<Int, Map<Move, List<Word>>>()
  var seen = Set.of([start])
  var queue = Deque<(Position, List<Word>)>()
  queue.push_back((start, []))
  while queue.pop_front() is some((position, so_far)) {
    now = position.letters_spelled
    if position.wanted.is_empty() { return so_far }
    if position.wanted.any(patch => tides[patch].closes <= now) { continue }
    if not moves.has(now) { moves[now] = moves_at(survey, tides, vocabulary, now) }

    for move, choices in moves[now] {
      next = position.after(move)
      if seen.has(next) { continue }
      word = choices.first_where(word => is_new(survey.chart, so_far, word)) else continue
      seen.add(next)
      queue.push_back((next, so_far + [word]))
    }
  }

  none
}

fn Position.after(self, move: Move) -> Position {
  Position {
    letters_spelled: @letters_spelled + move.length,
    wanted: @wanted.filter(patch => not move.samples.has(patch)),
  }
}

fn is_new(chart: Chart, earlier: [Word], word: Word) -> Bool {
  not earlier.any(other => chart.spell(other) == chart.spell(word))
}

// Returns the unplayed words that can be spelled once `now` letters have been, grouped by effect.
fn moves_at(survey: Survey, tides: [Tide], vocabulary: [Str], now: Int) -> Map<Move, List<Word>> {
  wanted = survey.wanted()
  shore =
    by_preference(survey.land.patches_where(patch => tides[patch].is_open(now)), wanted, tides)
  played = survey.played.map(word => survey.chart.spell(word))
  var moves = Map<Move, List<Word>>()
  for text in vocabulary {
    word = patches_for(survey.chart, shore, text) else continue
    if played.any(other => other == text) { continue }
    move = Move { length: word.size, samples: wanted.filter(patch => word.has(patch)) }
    moves.get_or_insert(move, []).push(word)
  }

  moves
}

// Returns a word that leaves a way to finish. It's an everyday one if that's possible.
pub fn suggest(survey: Survey, tides: [Tide]) -> Word? {
  (plan(survey, tides, words.everyday) else try plan(survey, tides, words.dictionary)).first()
}

// Returns as much of the word as the draft has right, and one more letter.
pub fn one_more_letter(word: [Patch], draft: [Patch]) -> Word {
  var size = 0
  while size < word.size and draft.get(size) == word[size] { size += 1 }
  word[..min(size + 1, word.size)]
}
