// A mission is a chart together with all that the page works out about it when it's opened.
import json { Json }
import time
import ../words/words
import ./chart { Chart }
import ./forecast { Tide }
import ./generator
import ./lakes
import ./planner
import ./survey { Survey }

pub type LakeNumber = Int where 0 <= it < lakes.all.size

// Where a mission takes place. This is all that's needed to make it again.
pub type Site = charted(LakeNumber) | daily(time.Date) | uncharted(seed: u32)
pub Site is Json

pub type Mission {
  pub readonly site: Site,
  pub readonly chart: Chart,
  // These are with no dams, as par is.
  pub readonly tides: List<Tide>,
  // The number of words in the planner's own way to finish with everyday words.
  pub readonly par: Int,
}
  claim forecast.is_forecast_of(@tides, @chart)

pub fn Mission.new(site: Site) -> Mission {
  chart = match site {
    :charted(number) => lakes.all[number].chart()
    :daily(date) => generator.generate(-(date.year * 10_000 + date.month * 100 + date.day))
    :uncharted(seed) => generator.generate(seed)
  }

  tides = forecast.forecast(chart.land, chart.probe, chart.rainfall)
  plan = planner.plan(Survey(chart), tides, words.everyday) else panic("a chart can't be finished")
  Mission { site, chart, tides, par: plan.size }
}

pub fn Mission.tides_for(self, survey: Survey) -> List<Tide> {
  require survey.chart == @chart
  claim forecast.hold_for(result, survey)

  forecast.with_dams(@tides, survey)
}

pub fn Mission.stars_for(self, survey: Survey) -> Stars {
  if survey.status() == :complete { stars(survey.played.size, @par) } else { 0 }
}

pub fn Site.title(self) -> Text {
  match self {
    :charted(number) => lakes.all[number].name
    :daily(date) => "The lake of {date}"
    :uncharted(seed) => "Uncharted lake {seed}"
  }
}

pub fn Site.note(self) -> Str {
  match self {
    :charted(number) => lakes.all[number].note
    :daily(_) => "Everyone who plays on this day gets the same lake."
    :uncharted(_) => "No probe has been here before."
  }
}

// The expedition's next lake, if this is one of its lakes and isn't the last.
pub fn Site.next(self) -> Site? {
  :charted(number) = self else return none
  :charted(try LakeNumber.of(number + 1))
}

pub type Stars = Int where 0 <= it <= 3

// Finishing earns one star, finishing within two words of par earns two, and par earns three.
fn stars(word_count: Int, par: Int) -> Stars {
  if word_count <= par { 3 } else if word_count <= par + 2 { 2 } else { 1 }
}
