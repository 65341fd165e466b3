import icons { Icon }
import widgets/dialog
import ./game
import ./sound
import ./views/atlas { Atlas }
import ./views/speller { Speller }
import ./views/help { Help }
import ./views/keys
import ./views/map { Landscape }
import ./views/outcome { Outcome }
import ./views/panel { Panel }

// No control, here or added later, restarts a survey unless the player has just said yes.
claim before game.restart() { dialog.confirm returned true }

view Page() {
  var shows_lakes = false
  var shows_help = false

  <main class="game dark" class.choosing={game.is_choosing} on.keydown={press_key(event)}>
    <header id="top">
      <h1>"Shorelines of Titan"</h1>
      <button class="ghost" on.click={@shows_lakes = true}><Icon name={icons.map}/>"Lakes"</button>
      <button class="ghost" aria-label="How to play" on.click={@shows_help = true}>
        <Icon name={icons.circle_question_mark}/><span class="wide-only">"How to play"</span>
      </button>
      <button
        class="ghost icon"
        aria-label={if sound.is_muted { "Turn sound on" } else { "Turn sound off" }}
        on.click={
          sound.toggle()
          speller.focus_word_after(event)
        }
      >
        <Icon name={if sound.is_muted { icons.volume_x } else { icons.volume_2 }}/>
      </button>
    </header>
    <Landscape key={game.mission.site}/>
    if game.status == :under_way { <Speller/> } else { <Outcome/> }
    <Panel/>
    if @shows_lakes { <Atlas on.close={@shows_lakes = false}/> }
    if @shows_help { <Help on.close={@shows_help = false}/> }
    <dialog.ConfirmDialog/>
  </main>
}

fn press_key(event: KeyEvent) {
  if keys.is_shortcut(event) { return }
  match event.key {
    "Escape" => game.cancel()
    "Enter" if event.target_is_self => game.submit()
    _ if game.is_choosing => return
    "Backspace" => game.delete_letter()
    key => game.type_letter(keys.letter_of(key) else return)
  }

  event.prevent_default()
  speller.focus_word()
}
