// The word that's being spelled or the dam that's being chosen, and the shore's letters as buttons.
import browser
import icons { Icon }
import ../game
import ../rules/narration/message { capitals }
import ../words/words
import ./keys

// While a dam is chosen, the map takes the word's keys, so that the arrows work at once.
fn key_target() -> Str {
  if game.is_choosing { "map" } else { "word" }
}

// Enter plays the word only while the word has the focus, so that it can still press buttons.
pub fn focus_word() {
  if game.status != :under_way { return }
  Window.focus(key_target())

  // If it had the focus already, it may have been scrolled away, and its warning with it. All that
  // a dam needs is in view from the top of the page.
  Window.scroll_into_view(if game.is_choosing { "top" } else { "word" })
}

// Someone who pressed a button with the keyboard keeps their place. The page doesn't scroll to the
// word, since the next tap may already be on its way.
pub fn focus_word_after(click: PointerEvent) {
  if click.click_count > 0 and document.get_element_by_id(key_target()) is some(target) {
    target.focus(prevent_scroll: true)
  }
}

pub view Speller() {
  <section class="speller" aria-label="Spelling">
    <div class="message" class.pair={game.messages.size > 1} role="status">
      <p>
        for at, message in game.messages key at {
          if at > 0 { " " }
          <span class="{message.tone.name}-news">{message.text}</span>
        }
      </p>
    </div>
    <div class="tray">
      <div
        id="word"
        class={if game.is_choosing { "dam-choice" } else { "slots" }}
        role="group"
        aria-label={if game.is_choosing { "Your dam" } else { "Your word" }}
        tabindex="-1"
        on.keydown.enter={if keys.intercept(event) { game.submit() }}
      >
        if game.is_choosing { <DamChoice/> } else { <Slots/> }
      </div>
      if game.is_choosing { <DamButtons/> } else { <WordButtons/> }
    </div>
    <Rack/>
  </section>
}

view WordButtons() {
  <button
    class="icon"
    aria-label="Delete a letter"
    disabled={game.draft.is_empty()}
    on.click={
      game.delete_letter()
      focus_word_after(event)
    }
  >
    <Icon name={icons.delete}/>
  </button>
  <button class="primary" disabled={game.draft.is_empty()} on.click={submit()}>
    <Icon name={icons.cloud_rain}/>"Play"
  </button>
}

view DamButtons() {
  <button
    on.click={
      game.cancel()
      focus_word()
    }
  >
    "Cancel"
  </button>
  <button class="primary" disabled={game.chosen is none} on.click={submit()}>
    <Icon name={icons.brick_wall}/>
    if game.is_taking_down { "Take down" } else { "Build" }
  </button>
}

pub fn submit() {
  game.submit()
  focus_word()
}

view DamChoice() {
  if game.chosen is some(patch) {
    <strong>
      "Dam {if game.is_taking_down { "off" } else { "on" }} {capitals(game.survey, [patch])}"
    </strong>
  } else {
    <span>"No patch chosen"</span>
  }
  <small>"Arrows move, Space chooses"</small>
}

view Slots() {
  for at in 0..words.longest {
    match game.draft.slots.get(at) {
      some(:filled(patch)) => {
        <span class="tile" class.marked={game.wanted.has(patch)}>
          {capitals(game.survey, [patch])}
        </span>
      }
      some(:missing(letter)) => {
        capital = "{letter.upper_ascii()}"
        <span class="tile missing" role="img" aria-label="{capital}, missing">{capital}</span>
      }
      none => <span class="gap"></span>
    }
  }
}

view Rack() {
  <div
    class="rack"
    class.choosing={game.is_choosing}
    role="group"
    aria-label="Letters on the shore"
  >
    for patch in game.shore.sorted_by(patch => game.survey.chart.letters[patch]) {
      letter = capitals(game.survey, [patch])
      <button
        class="tile plain"
        class.marked={game.wanted.has(patch)}
        class.barred={game.is_choosing and not game.choosable.has(patch)}
        aria-label={if game.wanted.has(patch) { "{letter}, marked" } else { letter }}
        aria-pressed={game.draft.slots.has(:filled(patch)) or game.chosen == patch}
        on.click={
          game.pick(patch)
          focus_word_after(event)
        }
        on.keydown.enter={
          // Enter chooses any other tile, as it presses any button.
          if game.chosen == patch and keys.intercept(event) { submit() }
        }
      >
        {letter}
      </button>
    }
  </div>
}
