# Shorelines of Titan

This is a word game on Saturn's moon Titan. Your probe floats on a methane lake, and every patch of ground has a letter. You spell words with the letters on the shore. Each letter brings rain, which drowns low ground, reaches new letters and spills into the next hollow. The goal is to *sample* every pink letter, by using it in a word before it goes under.

There are nine lakes, a daily one and endless uncharted ones. The browser keeps your progress.

## Starting it

The game is a web page written in Stet, whose pages are experimental. You need Stet and Node 22.15 or later, and the tests need Chromium too. Run this, and open http://127.0.0.1:8080.

    stet run --watch

`stet test --scripts` runs the tests, `stet prove` proves the claims, and `stet release` writes the site to site/dist.

## Playing it

Type a word and press Enter, or tap its letters on the map or in the rack below it. On a first visit the game opens at Ontario Lacus, which you can finish like this:

1. Play SHORE. It samples the pink H, and its rain makes the lake spill over.
2. Play WING. The shore reaches the pink P.
3. Play PIANO. It samples the P, and the shore reaches the pink D.
4. Play AID. The page says "You took every sample in 4 words. That's par.", and you have three stars.

The tide chart shows when each pink letter will be on the shore, and waves on the map show what your word would drown. Point at a patch to read its height and tide, or Tab to the map and use the arrow keys.

You have two dams with which to steer the flood. Press Dam to try one on a patch, and Build to keep it. Choose a dam in the same way to take it down.

One attempt at a lake is called a *survey*. A *step* is a word played, a dam built or a dam taken down.

## What's proved

These hold for any map and any steps. The claims are in site/src/rules, where a pink letter is called *marked*.

- **No rain is lost or made.** The liquid on the map is always what it started with, plus the lake's rainfall for each letter played. Each unit falls on the probe's patch, runs along touching patches, and adds one to the depth of one patch.
- **Lakes spill at their lowest rim,** and only once the whole lake has filled to that height. Rain that reaches a full lake comes to rest no higher than any surface just beyond those rims. It never crosses dry ground, or comes to rest, above a surface that it has already crossed. It covers dry ground only once every lake beside that patch stands higher all over, and liquid never stands more than one unit above a patch beside it.
- **The available letters are exactly the shore.** A lake is all the wet patches that are joined together, and the shore is the dry patches that touch the probe's lake. While a survey is under way, a word is accepted exactly when it uses only those, each at most once, has 3 to 8 letters, hasn't been played, and is found in the word list.
- **A drowned letter stays drowned,** and no later word samples it. A survey is complete exactly when every pink letter has been sampled, and lost exactly when one is under and unsampled.
- **No more than two dams ever stand.** The ground is always as it began, plus 4 under each. While a survey is under way, a patch of the shore can take a dam or lose one exactly when the rules under [Dams](#dams) say so. Just those patches are offered, each gets the height that was given for it, and no liquid or available letter changes. A refusal asks for a dam to be taken down only when one can be, and says that none can only when that's so.
- **A refused step changes nothing.**
- **Replaying a survey's steps gives that same survey,** which is how Undo, Restart and a reload work. Going back to an earlier step keeps all those before it. Any other list of steps is played up to the first that the rules refuse.
- **The tide forecast is exact, until the dams next change.** A patch goes under with the very letter that its countdown gave, and a playable word gets a warning exactly when its own rain would lose the survey.
- **A dam that would leave a pink letter out of reach gets a warning.** The letters found for it are exactly the unsampled pink ones that the forecast has on the shore neither now nor after 3 or more letters. No word can reach them unless the dams change again.
- **No refusal or hint hides a warning,** or the reason for the first missing letter.
- **A word is offered for play just as it's spelled, or not at all.** A typed letter is missing only if no free patch of the shore has it. Taking a letter out leaves the others as they were, and its patch goes to the first missing letter like it.
- **Restart acts only after the player says yes.**
- **The planner's plans work.** A hint is the first word of a plan. With the dams left as they stand, the game accepts each of the plan's words in turn, and the survey is then complete.
- **Recording a lake's steps keeps them in order, and never lowers its stars.** Every other lake keeps its steps and stars, and only a new step ends the news of damage. The steps are refused exactly when the saved ones aren't those that the tab last saw, and nothing then changes.

That a lake can be finished is checked each time it's opened, since the planner has to finish it with everyday words to find its par. The generator tries again if it can't, and one of the nine lakes would panic.

## What's only tested

- **The page is only tested.** That covers handing the rules the right survey, tides and saved steps, and all the wording and drawing of their answers. So it covers a dam's preview, the prompts, the letters that a warning names, which keys count as letters, the refusal of a ninth, when Dam is enabled, the count of dams built, Undo, "Play again" and what Restart's question says. Tests in Chromium type, click and tap, and read back the text and the canvas's pixels, which tell many letters apart but not all. After each event they also check the claims in game.stet, such as that what's shown is what's saved.
- **So is keeping a save in the browser, and reading it back.** A save of four lakes is cut at every place, and has each character lost, changed or added to, and every entry that's still whole has to be kept.
- **Exactly where the rain ends up,** and which of two equal rims it takes, is compared with a plain model of a flood and with cases worked out by hand. Tests also check that lakes stay level.
- **Some details of the rules** are checked by examples and by random games with dams. They are which reason a refusal gives, the past that the tide chart's bars show, and that every dry dam is on the shore.
- **The proofs take three things on trust,** which tests check. The patches that touch are a hexagon's six neighbors, the search of the word list finds every word of both lists, and nothing panics or runs forever.
- **Pars, stars and "can't find a way to finish"** rest on the planner's finding a short plan when there is one. Each of the nine lakes is finished in par by following its hints.
- **Lakes stay the same from one release to the next** as far as tests pin them, which is the nine lakes, 7 dates, 13 seeds and both word lists.
- **The layouts** are checked with one font, at 20 sizes for a word and 26 for a dam, on a shore of 31 letters. The longest shore found has 32, and is checked at 667 by 375. Forced colors are checked as Chromium emulates them, by the scripts in test/.

The weather and the look of a covered dam were checked only by eye, and nobody has listened to the sounds. The game hasn't been tried in other browsers, on a real phone or in a real contrast theme.

## The rules

### What must always hold

These come from SPEC.md.

- Rain is counted in whole units, in proportion to a word's length, and none disappears.
- A lake overflows at its lowest rim first.
- The available letters are exactly the dry patches that touch the probe's lake when the word begins.

### Rain

- A word samples its letters first, and then all its rain falls on the probe's lake. The probe stays where it is, and the map's edge is a wall.
- One unit covers one patch to a depth of one. A lake fills its top layer before it covers dry ground of the same height. Of equally low patches, rain rests on the nearest.
- Of two rims of the same height, a lake spills over the one with the lower surface at the first step down beyond it. That surface is the ground if it's dry, and the lake's level if it isn't. If those are equal too, the first in the map's reading order is taken.

### Spelling

- A word has 3 to 8 letters, uses a patch at most once, and can't be played twice in a survey. Its patches needn't touch each other.
- A typed letter takes an unsampled pink patch if the shore has one, and otherwise the patch that goes under first. A tap takes the patch that's tapped.
- A word is played just as it was spelled, or not at all. A typed letter that the shore can't supply, even one such as Ä, stays in its place, struck through as missing, and counts toward the eight. While a word has one, it can't be played, no rain is previewed, and the message gives the reason for the first. If a tap frees a patch, the first missing letter like it takes that patch.
- A letter outside A to Z is typed even with Alt held, or Ctrl and Alt together. Every other press with Alt, Ctrl or Command is left to the browser.

### Dams

- A survey has two dams, and no more than two ever stand at once. A dam can go on any patch of the shore, except an unsampled pink letter or a patch that has one. It raises the ground by 4, and is then ground like any other. A covered dam still stands, and stays spent.
- A dry dam can be taken down, unless liquid beside it stands more than one unit above the patch's old height. Such a dam is holding back the lake, and is refused whatever lies behind it. Otherwise the patch goes back to that height, and the dam can be built again, there or elsewhere, any number of times.
- Building a dam or taking one down brings no rain, moves no liquid and changes no available letter.

### Choosing a dam's patch

- Dam is enabled while the survey is under way, and a dam is left or is dry. It clears the word being spelled, and letter keys then spell nothing.
- Each patch that can take a dam, or whose dam can come down, shows its height. Choose one by a tap on the map or the rack. By keyboard, the arrow keys move over the map and Space chooses, or Tab leads to the rack. Any other patch is refused with its reason, and the choice stays.
- With no dam left, the prompt asks for one to take down, and every patch without one is refused with "Take a dam down first." If none can come down either, both read "No dam is left, and none can be taken down.", and so does the answer to Enter. A dam is always refused with its own reason.
- Choosing a patch that has a dam is choosing to take it down. The map shows it as about to go, Build reads "Take down", and the message gives both heights, unless a refusal takes their place.
- The tide chart, the pink letters' numbers and the readouts show just what they'd be after the chosen step.
- Build takes that step, and so does Enter, unless it's pressing another button or choosing another letter of the rack. Cancel, Escape, Hint, Undo, a restart, another lake, a reload and another tab's step here all end the choosing, and change no dam. Pressing Dam again, or declining a restart, keeps the choice.

### Warnings and hints

- A word that can be played and would lose the survey gets a warning, whatever the player did last.
- A pink letter is *out of reach* if it's never on the shore, or if it isn't there now and is under in 3 letters or fewer, since no word could then begin with it on the shore. Where the prompt speaks of one, it says that no word can reach it. Its numbers and its bar still show its tide.
- If a chosen step would leave any unsampled pink letter out of reach, a warning names every such letter, even one that already was. The step can still be taken.
- A refusal or a hint shows together with a warning, or with the reason for a missing letter, and neither the map nor the rack moves.
- Hints are free, and offer only words. Apart from a chosen step's preview, every countdown, warning and hint goes by the dams that stand.

### Finishing and going back

- A survey is complete when every pink letter has been sampled, and lost as soon as one goes under unsampled.
- Par is the number of words that the built-in planner needs, using only everyday words and no dams, so it can sometimes be beaten. Stars count only words. Par or better earns three stars, up to two words more earns two, and any other finish earns one.
- Each step is listed in order. Undo is free, and takes back the last step of any kind.
- Restart asks first, and says how many words and dams would go. If another tab changes either while it asks, nothing is restarted. "Play again", after a complete survey, doesn't ask. Both give the dams back, and keep the stars.
- A complete survey, and Restart's question, count every dam that was built, standing or not.

### Lakes and saving

- The daily lake goes by the device's own date.
- Every lake's steps and stars are remembered. A daily or uncharted lake is listed under Lakes once a step has been taken there. A save from before there were dams opens with both still to build.
- Tabs that are open at the same lake show the same steps. If a tab has missed another's step at its lake, its own next one is refused, and it catches up.

### Damaged saves

- A lake's saved steps are played up to the first that the rules refuse.
- Only a lake whose own entry can't be read starts afresh, even if the text is cut short or is no longer JSON. If it's unclear which lake was open, the first is opened. A tab that was open before the damage goes on, and saves its own copy of the lakes that can't be read.
- If two entries name one lake, it keeps the steps that can be taken there. If both entries' can, it keeps those with more words, or else more dams, and the better stars. That may be the wrong entry.
- When some of a save can't be read, or two entries name one lake, a line above the map says "Some saved progress couldn't be read." until a new step has been saved. Undo, Restart, another lake and a reload leave it there. The browser keeps the old text under the key "shorelines-of-titan.unread", and nothing is saved until there's room for it there.

### The screen

- From 667 by 375 up, the whole map, the message, the word, Play and the whole rack are in view together. On a phone that's held sideways, the word and the rack have a column of their own, which stays put while the rest scrolls.
- However the page is scrolled, the message is in view whenever Play is, and typing brings both back.
- Wherever the map and Play are in view together, so are the map, the message, the rack, Build and Cancel while a dam's patch is chosen. The map and the rack's tiles shrink if they have to.
- With forced colors, as in a high-contrast theme, the page keeps its own colors. Buttons get a border, and the rack's letters in use are hollow, not faded.

## Limits

- The dictionary's license is unchecked, and has to be checked before the site is published. The words come from Vim's spelling file.
- The dictionary has some vulgar words, since removing a word would cut short any save that uses it. A hint can offer one when no everyday word will do.
- The planner follows only one way to each position, so in rare cases it misses a plan. On about one generated lake in 2,000, par is one more than the fewest everyday words.
- Having no warning doesn't mean that a lake can still be finished. No warning asks whether there will be words for the pink letters that are left.
- Progress can be lost if the browser's storage is full. A browser that crashes or is killed can lose about a minute's play, stars included. If two tabs save within a few milliseconds, one step can be lost.
- Going back to an older release cuts saves short. One from before dams drops every lake's dams when it saves, and keeps the words up to the first that needed a dam. One from before dams could be taken down ends every lake's steps at its first taking down.

## The code

| In site/src | What it has |
|-|-|
| rules/ | The grid, the flow of rain, a survey and its dams, the word being spelled, the forecast, the letters at risk, the planner, the lakes and the save. It has no vars or views. |
| rules/narration/ | The wording of messages about words, dams, patches and the survey. |
| words/ | The two word lists. |
| draw/ | The picture on the canvas, and the scene that animates the rain. |
| game.stet, sound.stet | The page's state, and what the player can do to it. |
| saving.stet | The browser's storage, a damaged save, and what other tabs have stored. |
| app.stet, views/ | The markup, its handlers, and which keys are the game's. |

Tests are beside the file that they test. Page tests that span several files are in site/src, by subject: choosing, dams, damage, hints, layout, saving, tabs and warnings. They share player.tests for what a player does and sees, stored.tests for the browser's save, and rules/ontario.tests for the first lake's patches and words.

words/dictionary.txt has the 40,000 or so lowercase American words of 3 to 8 letters in Vim's English spelling file, less the abbreviations, slurs and obscenities that were spotted. words/everyday.txt is a hand-picked 5,000 of them.

The page uses Stet's look, icons and dialogs. It leaves these parts:

- widgets/shortcuts, since the letter keys are for spelling and aren't commands.
- widgets/toasts, since messages belong in one fixed line beside the word.
- widgets/tooltips, since a canvas's patches aren't elements.
- extra/zoomable, since every map fits the screen and a tap has to pick a letter.
- extra/undo, since Undo replays the saved steps, and so still works after a reload.
