// Compares what's said in random games with what the real lake goes on to do.
import random
import ../chart { Chart, Letter, Rainfall }
import ../draft { Draft }
import ../fixtures { playable_words }
import ../forecast { Tide }
import ../grid { Patch }
import ../land { Land }
import ../survey { Step, Survey }
import ./about_dams
import ./about_words
import ./message { list_letters }

// Rough hills, where the shore moves fast and often comes and goes within one word.
fn random_hills(edit rng: random.Rng) -> Chart {
  grid = chart.centered_rows([4, 5, 6, 5, 4])
  var land = Land.dry(grid, List.filled_by(grid.size(), _ => u8(rng.below(12))))
  probe = land.add_drop(11).last() else panic("a route is never empty")
  Chart {
    letters: List.filled_by(grid.size(), patch => Letter("eatsrino"[patch % 8])),
    marked: land.patches_where(patch => land.ground[patch] >= 5 and rng.below(4) == 0),
    rainfall: Rainfall(3 + rng.below(7)),
    land,
    probe,
  }
}

// Every position of a game of random words and dams, until it ends or no word is left.
fn random_game(seed: Int) -> List<Survey> {
  var rng = random.new(seed), survey = Survey(random_hills(edit rng)), positions = List<Survey>()
  while survey.status() == :under_way {
    positions.push(survey)
    if rng.below(2) == 0 and rng.choice(survey.choosable()) is some(patch) {
      survey = survey.after_choosing(patch)
    } else {
      survey.play(playable_words(survey).min_by(word => word.size) else break)
    }
  }

  positions
}

fn tides_of(survey: Survey) -> List<Tide> {
  start = survey.chart
  forecast.with_dams(forecast.forecast(start.land, start.probe, start.rainfall), survey)
}

// The wanted patches that no word could begin with. This watches the real lake, with no forecast.
fn never_usable(survey: Survey) -> List<Patch> {
  (probe, rainfall) = (survey.chart.probe, survey.chart.rainfall)
  var land = survey.land, left = survey.wanted().filter(patch => not survey.shore().has(patch))
  land.rain(probe, 3 * rainfall)
  while left.any(patch => not land.is_wet(patch)) {
    shore = land.shore(probe)
    left.retain(patch => not shore.has(patch))
    land.rain(probe, rainfall)
  }

  left
}

test "in any game, the warnings and the prompt tell of just the letters that no word could use" {
  set_time_limit(120s)
  for survey in random_game(each(0..100)) {
    tides = tides_of(survey)
    next = survey.wanted().min_by(patch => tides[patch].closes) else panic("nothing is wanted")
    told = about_words.messages(survey, tides, Draft([]), none)[0].text
    is_promised = told.contains("Use the pink") or told.contains("Rain will bring")
    expect is_promised == not never_usable(survey).has(next)

    for patch in survey.choosable() {
      after = survey.after_choosing(patch)
      lost = list_letters(survey, never_usable(after))
      warnings = about_dams.messages(survey, tides_of(after), patch, none)
        .filter_map(message => message.text.cut_text(" would leave ").1.map(rest => Text(rest)))
      expect warnings.join(" ") == if lost == "" { "" } else { "{lost} out of reach!" }
    }
  }
}

test "in any game, the player is asked to take a dam down just when they must and can" {
  set_time_limit(120s)
  for survey in random_game(each(0..100)) {
    can_take_down = survey.dams.any(patch => is_accepted(survey, :dam_off(patch)))
    var told = about_dams.messages(survey, tides_of(survey), none, none)
    for patch in 0..survey.land.size() {
      if survey.has_dam(patch) { continue }
      told.push(about_dams.refused(survey, patch, survey.dam_refusal(patch) else continue))
    }

    for message in told {
      is_asked = message.text.lower_ascii().contains("take ")
      expect is_asked == (survey.dams_left() == 0 and can_take_down)
    }
  }
}

fn is_accepted(take survey: Survey, step: Step) -> Bool { survey.take_step(step) }
