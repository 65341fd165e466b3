// The side panel: the lake's name, the tide chart of its marked letters, and the steps so far.
import icons { Icon }
import widgets/dialog
import ../game
import ../rules/grid { Patch }
import ../rules/narration/about_patches
import ../rules/narration/about_survey
import ../rules/narration/message { capitals }
import ./speller

pub view Panel() {
  <aside class="panel">
    <hgroup>
      <h2>{game.mission.site.title()}</h2>
      <p>{game.mission.site.note()}</p>
    </hgroup>
    <TideChart/>
    <StepLog/>
    <footer>
      <button
        class="dam"
        aria-label="Dam, {game.survey.dams_left()} left"
        disabled={not game.can_start_dam}
        on.click={
          game.start_dam()
          speller.focus_word()
        }
      >
        <Icon name={icons.brick_wall}/>"Dam " <small>"{game.survey.dams_left()} left"</small>
      </button>
      <button
        disabled={game.status != :under_way}
        on.click={
          game.give_hint()
          speller.focus_word_after(event)
        }
      >
        <Icon name={icons.lightbulb}/>"Hint"
      </button>
      <button
        disabled={game.survey.steps.is_empty()}
        on.click={
          game.undo()
          speller.focus_word()
        }
      >
        <Icon name={icons.undo_2}/>"Undo"
      </button>
      <button disabled={game.survey.steps.is_empty()} on.click={ask_to_restart()}>
        <Icon name={icons.rotate_ccw}/>"Restart"
      </button>
    </footer>
  </aside>
}

action ask_to_restart() {
  skip if running

  asked_about = game.survey.steps
  is_sure = await dialog.confirm(
    "Restart this lake?",
    detail: about_survey.restart_cost(game.survey),
    accept: "Restart",
    decline: "Keep playing",
    is_destructive: true,
  )

  // Another tab may have changed the steps meanwhile, and the answer wasn't about those.
  if is_sure and game.survey.steps == asked_about { game.restart() }
  speller.focus_word()
}

view TideChart() {
  marked = game.mission.chart.marked.sorted_by(patch => game.tides[patch].closes)
  span = 1 + (marked.map(patch => game.tides[patch].closes).max() else 0)

  <section>
    <h3>
      "Samples"
      <span class="sample-count">"{marked.size - game.wanted.size} of {marked.size}"</span>
    </h3>
    <ul class="tides">
      for patch in marked { <TideRow patch={patch} span={span}/> }
    </ul>
    <p class="legend">
      "A bar is a letter's time on the shore, counted in letters that you spell. Each one brings "
      "{game.mission.chart.rainfall} units of rain."
    </p>
  </section>
}

fn percent(letters: Int, span: Int) -> F64 { F64(letters) * 100.0 / F64(span) }

// A letter can be used while the line for "now" is inside its bar, so that's drawn in the middle
// of the letter that comes next.
view TideRow(patch: Patch, span: Int) {
  tide = game.tides[patch]
  now = percent(game.survey.letters_spelled(), span) + percent(1, span) / 2.0

  <li class.sampled={not game.wanted.has(patch)}>
    <span class="tile" class.marked={game.wanted.has(patch)}>{capitals(game.survey, [patch])}</span>
    <span class="outlook">{about_patches.outlook(game.survey, patch, tide)}</span>
    <span class="track" aria-hidden="true">
      <span
        class="bar"
        style.left="{percent(tide.opens, span)}%"
        style.width="{percent(tide.length(), span)}%"
      ></span>
      <span class="past" style.width="{now}%"></span>
      if game.draft.letters_of_rain() > 0 {
        <span
          class="coming"
          style.left="{now}%"
          style.width="{percent(game.draft.letters_of_rain(), span)}%"
        ></span>
      }
    </span>
  </li>
}

view StepLog() {
  <section>
    <h3>
      "Words" <span class="word-count">"{game.survey.played.size} · par {game.mission.par}"</span>
    </h3>
    if game.survey.steps.is_empty() {
      <p class="legend">"Sample every pink letter by using it in a word before it goes under."</p>
    }
    <ol class="log">
      for at, step in game.survey.steps key at {
        match step {
          :word(word) => {
            <li>
              {capitals(game.survey, word)}
              <small>" +{word.size * game.mission.chart.rainfall}"</small>
            </li>
          }
          :dam(patch) => <li class="dam">"Dam on {capitals(game.survey, [patch])}"</li>
          :dam_off(patch) => <li class="dam">"Dam off {capitals(game.survey, [patch])}"</li>
        }
      }
    </ol>
  </section>
}
