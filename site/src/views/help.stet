// The dialog that explains the game.
import icons { Icon }
import widgets/dialog

pub view Help(on.close) {
  <dialog.Dialog class="help" aria-label="How to play" on.close={on.close()}>
    <header>
      <h2>"How to play"</h2>
      <button class="ghost icon" aria-label="Close" on.click={on.close()}>
        <Icon name={icons.x}/>
      </button>
    </header>
    <p>"Your probe is afloat on a lake of methane, on Saturn's moon Titan."</p>
    <ul>
      <li>
        <span class="tile" aria-hidden="true">"A"</span>
        <p>
          <strong>"Spell from the shore. "</strong>
          "Type or tap a word of 3 to 8 letters, from the pale patches that touch your lake. They "
          "needn't touch each other. A word uses each patch once, and can't be played twice."
        </p>
      </li>
      <li>
        <span class="tile lapped" aria-hidden="true">"E"</span>
        <p>
          <strong>"Every letter brings rain. "</strong>
          "The lake rises, drowns low letters and reaches new ones. At its lowest rim it spills into "
          "the next hollow, until the two lakes join. Waves show what your word would drown."
        </p>
      </li>
      <li>
        <span class="tile marked" aria-hidden="true">"H"</span>
        <p>
          <strong>"Sample the pink letters. "</strong>
          "Use each in a word before it goes under. Its number says how many more letters of rain "
          "will drown it. The rain falls after the word, so even the word that drowns it can use it."
        </p>
      </li>
      <li>
        <span class="tile dammed" aria-hidden="true">"N"</span>
        <p>
          <strong>"Steer the flood with dams. "</strong>
          "You have two. Press Dam and choose a pale patch to see the tides that it would bring, then "
          "Build to raise its ground by 4. Its letter can still be used. A dam brings no rain and "
          "isn't counted as a word, so a good one can beat par. To use a dry dam again, press Dam, "
          "choose it and take it down, unless it's holding back the lake."
        </p>
      </li>
      <li>
        <span class="star" aria-hidden="true">"★"</span>
        <p>
          <strong>"Choose your lengths. "</strong>
          "Long words save turns, but can flood right past a letter. Finish in par for three stars. "
          "Undo and hints cost nothing."
        </p>
      </li>
    </ul>
    <p class="keys">
      <kbd>"Enter"</kbd>
      " plays the word, "
      <kbd>"Backspace"</kbd>
      " deletes a letter and "
      <kbd>"Esc"</kbd>
      " clears it all. "
      <kbd>"Tab"</kbd>
      " to the map, and the arrow keys tell each patch's height and tide. For a dam, "
      <kbd>"Space"</kbd>
      " chooses that patch, "
      <kbd>"Enter"</kbd>
      " builds or takes down, and "
      <kbd>"Esc"</kbd>
      " cancels."
    </p>
  </dialog.Dialog>
}
