// What a survey's steps add up to, one at a time.
part of survey

proof fn history_grows(chart: Chart, steps: [Step], step: Step) {
  require is_history(chart, steps) and can_follow(chart, steps, step)
  claim is_history(chart, steps + [step])
}

spec fn letters_in(steps: [Step]) -> Int { words_of(steps).sum(word => word.size) }

proof fn words_only_rain(chart: Chart, steps: [Step], from: Size, start: Land) {
  require from <= steps.size and land_after(chart, steps[..from]) == some(start)
  require land_after(chart, steps) is not none
  require every at in from..steps.size { steps[at] is :word(_) }

  spec more = letters_in(steps) - letters_in(steps[..from])
  claim more >= 0
    and land_after(chart, steps) == start.after_rain(chart.probe, chart.rainfall * more)

  if from == steps.size { return }
  rest = steps[..steps.size - 1]
  words_only_rain(chart, rest, from, start)
  if land_after(chart, rest) is some(midway) and steps[steps.size - 1] is :word(word) {
    fallen = chart.rainfall * (letters_in(rest) - letters_in(steps[..from]))
    land.showers_add_up(start, chart.probe, fallen, midway, word.size * chart.rainfall)
  }
}
