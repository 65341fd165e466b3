import ./game
import ./views/speller { Speller }
import ./views/map { Landscape }
import ./views/outcome { Outcome }
import ./views/panel { Panel }

view Page() {
  <main class="game dark" on.keydown={press_key(event)}>
    <header>
      <h1>"Shorelines of Titan"</h1>
    </header>
    <Landscape/>
    if game.status == :under_way { <Speller/> } else { <Outcome/> }
    <Panel/>
  </main>
}

fn press_key(event: KeyEvent) {
  if event.ctrl or event.meta or event.alt { return }
  match event.key {
    "Backspace" => game.delete_letter()
    "Escape" => game.clear_draft()
    "Enter" if event.target_is_self => game.play_draft()
    key if key.size == 1 and key[0] is 'a'..='z' | 'A'..='Z' => game.type_letter(key.lower_ascii())
    else => return
  }

  event.prevent_default()
  speller.focus_word()
}
