// What takes the speller's place when a survey has ended.
import icons { Icon }
import ../game
import ../rules/narration/message { list_letters }
import ./speller

// The focus goes to the section and not to a button, so that a second Enter doesn't dismiss it.
pub view Outcome() {
  <section class="outcome" role="alert" tabindex="-1" autofocus>
    if game.status == :complete { <Success/> } else { <Loss/> }
  </section>
}

view Success() {
  (word_count, par) = (game.survey.played.size, game.mission.par)
  dams = game.survey.dams_built()
  with_dams = if dams == 0 { "" } else { " with {dams.with_noun("dam", "dams")}" }

  <Stars count={game.earned_stars}/>
  <div>
    <h2>"Survey complete"</h2>
    <p>
      "You took every sample in {word_count.with_noun("word", "words")}{with_dams}. {compared_with_par(word_count, par)}"
    </p>
  </div>
  <div class="choices">
    <Choice on.choose={game.play_again()}>"Play again"</Choice>
    <Choice class="primary" on.choose={move_on()}>
      if game.mission.site.next() is none { "Find an uncharted lake" } else { "Next lake" }
    </Choice>
  </div>
}

fn move_on() {
  if game.mission.site.next() is some(site) { game.visit(site) } else { game.visit_uncharted() }
}

fn compared_with_par(word_count: Int, par: Int) -> Text {
  if word_count == par { return "That's par." }
  if word_count < par { return "That's {par - word_count} under par!" }
  "Finish in {par} for three stars."
}

view Loss() {
  lost = game.wanted.filter(patch => game.survey.land.is_wet(patch))

  <div>
    <h2 class="lost">"{list_letters(game.survey, lost)} went under"</h2>
    <p>"A marked letter has to be used in a word before the lake covers it."</p>
  </div>
  <div class="choices">
    <Choice class="primary" on.choose={game.undo()}>
      <Icon name={icons.undo_2}/>"Take back the last word"
    </Choice>
  </div>
}

// Each choice goes back to spelling.
view Choice(children: view(), on.choose, ...button) {
  <button
    ...
    on.click={
      on.choose()
      speller.focus_word()
    }
  >
    children()
  </button>
}

pub view Stars(count: Int) {
  <span class="stars" role="img" aria-label="{count} of 3 stars">
    for star in 0..3 { <span class.earned={star < count}>"★"</span> }
  </span>
}
