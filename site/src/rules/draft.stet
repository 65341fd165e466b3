// The word that's being spelled. It keeps every letter that's typed, whether or not the shore can
// supply it, so that what's played is what was spelled.
import ./chart { Chart }
import ./grid { Patch }
import ./planner
import ./survey { Word }

pub type Slot = filled(Patch) | missing(Char)

pub fn Slot.patch(self) -> Patch? {
  if self is :filled(patch) { patch } else { none }
}

pub fn Slot.letter(self, chart: Chart) -> Char {
  match self {
    :filled(patch) => Char(chart.letters[patch])
    :missing(letter) => letter
  }
}

pub type Draft { pub readonly slots: List<Slot> }

pub fn Draft.new(word: [Patch]) -> Draft {
  claim result.is_exactly(word)

  Draft { slots: word.map(patch => Slot.filled(patch)) }
}

// The draft has these patches, in this order, and nothing else.
pub spec fn Draft.is_exactly(self, word: [Patch]) -> Bool {
  @slots.size == word.size and every at in 0..word.size { @slots[at] == :filled(word[at]) }
}

pub fn Draft.size(self) -> Size { @slots.size }
pub fn Draft.is_empty(self) -> Bool { @slots.is_empty() }

// The patches that are in use, whatever is missing between them.
pub fn Draft.patches(self) -> List<Patch> {
  claim every patch: Patch { result.has(patch) == @slots.has(:filled(patch)) }

  @slots.filter_map(slot => slot.patch())
}

// The patches that come before the first missing letter.
pub fn Draft.beginning(self) -> Word {
  claim result.size <= @slots.size
  claim every at in 0..result.size { @slots[at] == :filled(result[at]) }
  claim result.size == @slots.size or @slots[result.size] is :missing(_)

  var word = Word()
  for slot in @slots { word.push(slot.patch() else break) }
  word
}

pub fn Draft.first_missing(self) -> Char? {
  claim (result is none) == every slot in @slots { slot is :filled(_) }
  claim if result is some(letter) {
    any at in 0..@slots.size {
      @slots[at] == :missing(letter) and every earlier in 0..at { @slots[earlier] is :filled(_) }
    }
  }

  if @slots.get(@beginning().size) is some(:missing(letter)) { letter } else { none }
}

// What there is to play. That's all of the draft, or nothing if a letter is missing.
pub fn Draft.word(self) -> Word? {
  claim if result is some(word) { @is_exactly(word) }
  claim (result is none) == any slot in @slots { slot is :missing(_) }

  word = @beginning()
  if word.size == @slots.size { word } else { none }
}

// How many letters' rain to preview. A word with a missing letter can't bring any.
pub fn Draft.letters_of_rain(self) -> Size { @word()?.size else 0 }

// The slot that a typed letter gets next: the first of the choices that's free, if there is one.
pub fn Draft.slot_for(self, chart: Chart, choices: [Patch], letter: Char) -> Slot {
  require every patch in choices { patch < chart.letters.size }
  claim result.letter(chart) == letter
  claim if result is :filled(patch) { choices.has(patch) and not @slots.has(result) }
  claim if result is :missing(_) {
    every patch in choices {
      Char(chart.letters[patch]) != letter or @slots.has(:filled(patch))
    }
  }

  byte = u8.of(u32(letter)) else return :missing(letter)
  :filled(planner.patch_for(chart, choices, @patches(), byte) else return :missing(letter))
}

pub fn Draft.add(edit self, slot: Slot) {
  claim @slots == old @slots + [slot]

  @slots.push(slot)
}

pub fn Draft.delete_last(edit self) {
  claim @slots == old @slots[..max(old @slots.size - 1, 0)]

  _ = @slots.pop()
}

// Takes out the letter at a place. If it had a patch, the first missing letter like it gets that.
pub fn Draft.take_out(edit self, chart: Chart, at: Size) {
  require at < @slots.size
  spec rest = old @slots[..at] + old @slots[at + 1..]
  spec waiting = Slot.missing(old @slots[at].letter(chart))
  claim @slots.size == rest.size and every place in 0..rest.size {
    is_heir = rest[place] == waiting and not rest[..place].has(waiting)
    @slots[place] == if is_heir { old @slots[at] } else { rest[place] }
  }

  // The other letters spell what they did before.
  claim every place in 0..rest.size { @slots[place].letter(chart) == rest[place].letter(chart) }

  freed = @slots.remove(at)
  if @slots.find(:missing(freed.letter(chart))) is some(place) { @slots[place] = freed }
}
