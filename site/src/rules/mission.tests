import codec
import random
import sha256
import ./fixtures { after_words, playable_words }
import ./ontario { pale_d, pale_p, pale_r, pink_d, pink_h, pink_p, shore_word, the_n }
import ./survey { Step }

test "every lake of the expedition can be finished in par, with everyday words" {
  mission = Mission(:charted(LakeNumber(each(0..9))))
  start = Survey(mission.chart)
  plan = planner.plan(start, mission.tides, words.everyday) else panic("there's no plan")
  finished = after_words(mission.chart, plan)
  expect finished.status() == :complete and finished.played.size == mission.par
}

test "the pars are those that the lakes were chosen for" {
  pars = List.filled_by(lakes.all.size, number => Mission(:charted(LakeNumber(number))).par)
  expect pars == [4, 4, 4, 5, 6, 5, 5, 7, 9]
}

test "Bolsena's note is true" {
  mission = Mission(:charted(4))
  last = mission.chart.marked.max_by(patch => mission.tides[patch].closes) else panic("no marks")
  expect mission.tides[last].length() == 2
}

test "each day has a lake of its own" {
  today = time.Date.parse("2027-01-09") else panic("not a date")
  tomorrow = today.plus_days(1) else panic("not a date")
  expect Mission(:daily(today)).chart != Mission(:daily(tomorrow)).chart
}

expect Site.charted(0).next() == Site.charted(1)
expect Site.charted(8).next() is none and Site.uncharted(0).next() is none
expect [3, 4, 5, 6, 7].map(word_count => stars(word_count, 4)) == [3, 3, 2, 2, 1]

test "following the hints finishes every lake in par" {
  mission = Mission(:charted(LakeNumber(each(0..9))))
  var survey = Survey(mission.chart)
  while survey.status() == :under_way {
    survey.play(planner.suggest(survey, mission.tides) else panic("the hints ran out"))
  }

  expect survey.status() == :complete and survey.played.size == mission.par
}

fn marked_tides(steps: [Step]) -> List<(Int, Int)> {
  mission = Mission(:charted(0))
  tides = mission.tides_for(Survey.replay(mission.chart, steps))
  [pink_h, pink_p, pink_d].map(patch => (tides[patch].opens, tides[patch].closes))
}

test marked_tides {
  []                             => [(0, 8), (9, 15), (14, 21)]
  [:dam(the_n)]                  => [(0, 6), (6, 10), (9, 14)]
  [:dam(the_n), :dam(pale_r)]    => [(0, 5), (5, 9), (8, 13)]
  [:dam(the_n), :dam_off(the_n)] => [(0, 8), (9, 15), (14, 21)]
  [:dam(pale_r), :dam(the_n), :dam_off(pale_r)] => [(0, 6), (6, 10), (9, 14)]
}

test "a dam's tides count from the letters that were spelled before it" {
  expect marked_tides([:word(shore_word), :dam(the_n)])[1..] == [(8, 11), (11, 15)]
}

test "a dam can be moved a thousand times, and only where it ends up matters" {
  moves = List.filled_by(2000, at => {
    patch = if at % 4 < 2 { pale_d } else { pale_p }
    if at % 2 == 0 { Step.dam(patch) } else { Step.dam_off(patch) }
  })

  expect marked_tides(moves + [Step.word(shore_word)] + moves + [:dam(the_n)])[1..]
    == [(8, 11), (11, 15)]
}

// This watches the real lakes after every step, and knows nothing of how a forecast is made.
test "wherever and whenever dams are built or taken down, the tides and the hints stay true" {
  set_time_limit(120s)
  (number, seed, takes_down) = (each(0..9), each(0..3), each(false, true))
  mission = Mission(:charted(LakeNumber(number)))
  var rng = random.new(seed), survey = Survey(mission.chart), history: List<Survey> = [survey]
  var was_promised = false
  while survey.status() == :under_way {
    buildable = survey.choosable().filter(patch => not survey.has_dam(patch))
    loose = survey.choosable().filter(patch => survey.has_dam(patch))
    if takes_down and rng.below(3) == 0 and rng.choice(loose) is some(patch) {
      survey.change_dam(patch)
      was_promised = false
    } else if rng.below(2) == 0 and rng.choice(buildable) is some(patch) {
      survey.change_dam(patch)
      was_promised = false
    } else {
      tides = mission.tides_for(survey)
      plan = planner.plan(survey, tides, words.everyday)
      expect plan is not none or not was_promised
      was_promised = plan is not none
      survey.play(plan?.first() else playable_words(survey).first() else break)
    }

    expect survey.dams.all(patch => survey.land.is_wet(patch) or survey.shore().has(patch))
    history.push(survey)
  }

  expect survey.status() == :complete or not was_promised

  // The last forecast has the whole past right, which the tide chart's bars show.
  tides = mission.tides_for(survey)
  for past in history {
    now = past.letters_spelled()
    expect past.land.patches_where(patch => tides[patch].is_open(now)) == past.shore()
    expect every patch in 0..tides.size { past.land.is_wet(patch) == (tides[patch].closes <= now) }
  }
}

// The tests below pin what players already have. A save holds only a site and the numbers of its
// words' patches, so a change that fails one of them gives people another lake or cuts their
// attempts short. Don't just paste in the new answer: keep the old sites as they are.

// Writes out all of a chart but its rainfall. A patch is its letter, which is a capital if it's
// marked, and its height. Its depth follows after `~`, or after `@` if the probe is there.
fn written_out(chart: Chart) -> Text {
  var rows = Map<u8, List<Text>>()
  for patch, spot in chart.land.grid.spots {
    letter = chart.spell([patch])
    var entry = if chart.marked.has(patch) { letter.upper_ascii() } else { letter }
    entry.add("{chart.land.ground[patch]}")
    if chart.land.is_wet(patch) {
      entry.add("{if patch == chart.probe { "@" } else { "~" }}{chart.land.depth[patch]}")
    }

    rows.get_or_insert(spot.row, []).push(entry)
  }

  rows.values().map(row => row.join(" ")).join("\n")
}

fn fingerprint(text: Str) -> Text { codec.hex(sha256.sha256(text)[..8]) }

fn fingerprint_of(sites: [Site]) -> Text {
  missions = sites.map(site => Mission(site))
  fingerprint(missions.map(it => "{written_out(it.chart)} {it.chart.rainfall} {it.par}").join("\n"))
}

fn daily(date: Str) -> Site { :daily(time.Date.parse(date) else panic("not a date")) }

test "a known date gives its known map" {
  mission = Mission(daily("2027-01-09"))
  expect mission.chart.rainfall == 6 and mission.par == 5
  expect written_out(mission.chart) == """
    m15 o18 d11 o6 o3~1 v11
    e14 c16 i10 n5 u0~5 u4 a13
    t14 h12 n10 e8 k5 r7 u12 o14
    P10 h9 n7 G9 m13 d7 i11 p8 a11
    y10 a10 n4~2 o7 s9 M11 n9 r7 d5~1 V12
    s11 l6 w2@4 u7 u11 s12 o5~1 k2~4 l8
    e8 e3~3 s5~1 g7 i13 o12 e7 m7
    Z8 o9 d11 t12 w15 r11 o9
    o13 g10 t14 h13 p18 r16
    """
}

test "a known seed gives its known map" {
  mission = Mission(:uncharted(7))
  expect mission.chart.rainfall == 6 and mission.par == 5
  expect written_out(mission.chart) == """
    u4~2 d5 t8 n10 r5 n4~1
    a7 t2~4 i4~1 t10 l4~1 f3~3 u7
    W11 t8 p5 Y10 t9 q7 o7 e9
    e14 o10 n10 e11 l10 n9 m11 g12 r14
    y19 d16 Z9 u9 r6 a5~1 o10 l11 t14 a18
    l17 e12 i8 r4~2 m1@5 o7 B8 m13 p15
    o13 n13 e8 f5 e4~2 r8 s13 r13
    s15 n12 m8 n7 t7 b10 F12
    i15 y11 d11 y13 i11 p14
    """
}

// A small change to what the generator accepts alters only some of its maps.
test "more dates and seeds give the maps and pars that they always have" {
  dates = ["2026-12-31", "2027-01-01", "2027-01-10", "2027-10-01", "2028-02-29", "2100-06-15"]
  expect fingerprint_of(dates.map(date => daily(date))) == "513708c5a606798b"
  expect fingerprint_of(List.filled_by(12, n => Site.uncharted(u32(n * 90_909))))
    == "25b433d40fda965f"
}

test "the first nine lakes keep their maps and their order" {
  expect fingerprint_of(List.filled_by(9, n => Site.charted(LakeNumber(n)))) == "0e9d236933566913"
}

test "the everyday words, from which the generator deals its letters, are unchanged" {
  expect fingerprint(words.everyday.join(" ")) == "3d62287ab628c0ea"
}

// Adding a word is safe, and only needs a new fingerprint. Removing one cuts short any saved
// attempt that used it.
test "the dictionary is unchanged" {
  expect fingerprint(words.dictionary.join(" ")) == "672fa9a0c8859914"
}
