import ./fixtures { after_words, cove }
import ./mission { Mission }
import ./survey { Word }

const cat: Word = [6, 0, 1]
const seat: Word = [4, 9, 0, 1]
const ten: Word = [1, 9, 10]

expect list_letters(Survey(cove()), [6, 0, 1]) == "C, A and T"
expect list_letters(Survey(cove()), [6]) == "C"

fn preview_after(played: [Word], word: [Patch]) -> Message {
  preview(after_words(cove(), played), forecast.forecast(cove().land, 5, 1), word)
}

test "a preview warns only if the word's rain would drown a letter that it leaves out" {
  expect preview_after([seat], ten) == Message { text: "TEN would drown C unsampled!", tone: :bad }
  expect preview_after([seat], cat)
    == Message { text: "CAT samples C, and brings 3 units of rain.", tone: :good }
  expect preview_after([[4, 9, 0]], ten) == Message { text: "TEN brings 3 units of rain." }
}

fn said(played: [Word], word: [Patch], notice: Message?) -> List<Text> {
  tides = forecast.forecast(cove().land, 5, 1)
  messages(after_words(cove(), played), tides, Draft(word), notice).map(message => message.text)
}

test "a hint shows with a warning, and in place of any other preview" {
  hinted = Message { text: "Try TENT." }
  expect said([seat], ten, hinted) == ["Try TENT.", "TEN would drown C unsampled!"]
  expect said([seat], ten, none) == ["TEN would drown C unsampled!"]
  expect said([seat], cat, hinted) == ["Try TENT."]
  expect said([seat], seat, hinted) == ["Try TENT."]
}

test "a report tells a spill from a merge" {
  (start, spilled) = (Survey(cove()), after_words(cove(), [cat]))
  expect report(start, spilled).text == "Sampled C. The lake spilled over. The shoreline held."
  expect report(spilled, after_words(cove(), [cat, seat])).text
    == "The lakes merged. The shore lost 1 letter and gained 5."
}

test "the prompt doesn't promise a letter that a dam has cut off" {
  // The dam is on the first lake's pale D, and the word is SHORE.
  mission = Mission(:charted(0))
  survey = Survey.replay(mission.chart, [:dam(28), :word([38, 41, 34, 30, 31])])
  expect prompt(survey, mission.tides_for(survey)).text
    == "Spell a word with the pale letters. As things stand, the shore won't reach the pink P."
}
