import ../fixtures { after_words, cat, cove, sea, seat, ten }
import ../mission { Mission }
import ../ontario { pale_d, shore_word }
import ../survey { Word }

fn preview_after(played: [Word], word: [Patch]) -> Message {
  preview(after_words(cove(), played), forecast.forecast(cove().land, 5, 1), word)
}

test "a preview warns only if the word's rain would drown a letter that it leaves out" {
  expect preview_after([seat], ten) == Message { text: "TEN would drown C unsampled!", tone: :bad }
  expect preview_after([seat], cat)
    == Message { text: "CAT samples C, and brings 3 units of rain.", tone: :good }
  expect preview_after([sea], ten) == Message { text: "TEN brings 3 units of rain." }
}

fn said(played: [Word], word: [Patch], notice: Message?) -> List<Text> {
  tides = forecast.forecast(cove().land, 5, 1)
  messages(after_words(cove(), played), tides, Draft(word), notice).map(message => message.text)
}

test "a hint shows with a warning, and in place of any other preview" {
  hinted = Message { text: "Try TENT." }
  expect said([seat], ten, hinted) == ["Try TENT.", "TEN would drown C unsampled!"]
  expect said([seat], ten, none) == ["TEN would drown C unsampled!"]
  expect said([seat], cat, hinted) == ["Try TENT."]
  expect said([seat], seat, hinted) == ["Try TENT."]
}

test "a report tells a spill from a merge" {
  (start, spilled) = (Survey(cove()), after_words(cove(), [cat]))
  expect report(start, spilled).text == "Sampled C. The lake spilled over. The shoreline held."
  expect report(spilled, after_words(cove(), [cat, seat])).text
    == "The lakes merged. The shore lost 1 letter and gained 5."
}

test "the prompt doesn't promise a letter that a dam has put out of reach" {
  mission = Mission(:charted(0))
  survey = Survey.replay(mission.chart, [:dam(pale_d), :word(shore_word)])
  expect prompt(survey, mission.tides_for(survey)).text
    == "Spell a word with the pale letters. As things stand, no word can reach the pink P."
}
