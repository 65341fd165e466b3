import ../words/words
import ./chart { Chart }
import ./planner
import ./survey { Step, Survey, Word }

// The probe's shore starts as A T S C E N. Two units of rain fill the lake to the height of C,
// which is its lowest rim, and the next two fill the hollow at H. The fifth and sixth raise both
// lakes, and the seventh drowns C and joins them, which brings X to the shore until the eleventh.
//
// The patches are numbered:
//
//        0  1  2  3
//       4  5  6  7  8
//        9 10 11 12
const cove_map = """
      a6  t7  X4  o8
    s7  r0@1  C3  h1  i9
      e6  n7  t8  d8
  """

pub fn cove() -> Chart {
  Chart.parse(cove_map, 1) else panic("the cove's map is malformed")
}

pub const cat: Word = [6, 0, 1]
pub const sea: Word = [4, 9, 0]
pub const seat: Word = [4, 9, 0, 1]
pub const tax: Word = [1, 0, 2]
pub const ten: Word = [1, 9, 10]

// Replays words, with no dams.
pub fn after_words(chart: Chart, played: [Word]) -> Survey {
  Survey.replay(chart, played.map(word => Step.word(word)))
}

pub fn playable_words(survey: Survey) -> List<Word> {
  shore = survey.shore()
  words.everyday
    .filter_map(text => planner.patches_for(survey.chart, shore, text))
    .filter(word => survey.refusal(word) is none)
}
