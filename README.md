# Shorelines of Titan

A word game on Saturn's moon Titan. Your probe floats on a methane lake, and every patch of ground has a letter. Spell words with the letters on the shore. Each letter brings rain, which drowns low ground, reaches new letters and spills into the next hollow. Use every pink letter in a word before it goes under. You have two dams with which to steer the flood.

Type a word and press Enter, or tap its letters on the map or in the rack. The tide chart shows when each pink letter will be on the shore, and waves on the map show what your word would drown. Point at a patch to read its height and tide, or Tab to the map and use the arrow keys. Press Dam to try a dam on a patch, and Build to keep it. Choose a dam in the same way to take it down. There are nine lakes, a daily one and endless uncharted ones. The browser keeps your progress.

It's written in Stet, whose pages are experimental. It has been tried only in Chromium, which the page tests need, along with Node 22.15 or later.

    stet run --watch    # serves it at http://127.0.0.1:8080
    stet test --scripts
    stet prove
    stet release        # writes the site to site/dist

## Limits

- The dictionary's license is unchecked, and has to be checked before the site is published. The words come from Vim's spelling file.
- The dictionary stays as it is, vulgar words included, so that no save is cut short. A hint can offer one when no everyday word will do.
- A letter from A to Z that's typed with Alt, Ctrl or Command held is taken for one of the browser's shortcuts, and isn't added to the word. Nor is any letter with Command, or with Ctrl alone.
- Par stays the planner's count, and the generated lakes stay those that the planner accepts. On about one of them in 2,000, par is one more than the fewest everyday words.
- A browser that crashes or is killed can lose about a minute's play, stars included.
- Going back to an older release cuts saves short. One from before dams drops every lake's dams when it saves, and keeps the words up to the first that needed a dam. One from before dams could be taken down ends every lake's steps at its first taking down.
- If damage makes one entry name another's lake, and the steps of both can be taken there, the lake keeps the one with more words, or else more dams, and the better stars. That may be the wrong one.

## The rules

These come from SPEC.md:

- Rain is counted in whole units, in proportion to a word's length, and none disappears.
- A lake overflows at its lowest rim first.
- The available letters are exactly the dry patches that touch the probe's lake when the word begins.

SPEC.md left these open:

- A word has 3 to 8 letters, uses a patch at most once, and can't be played twice in a survey. Its patches needn't touch each other.
- A word samples its letters first, and then its rain falls, all of it on the probe's lake. The probe stays where it is, and the map's edge is a wall.
- One unit covers one patch to a depth of one. A lake fills its top layer before it covers dry ground of the same height.
- Of two rims of the same height, a lake spills over the one with the lower surface beyond it, at the first step down. That's the ground if it's dry, and the level of the lake if it isn't. If those are equal too, the last tie is broken by reading order, and it takes the one that comes first on the map.
- A survey is lost as soon as a marked letter goes under unsampled. Undo and hints are free.
- A typed letter takes an unsampled marked patch if the shore has one, and otherwise the patch that goes under first. A tap takes the patch that's tapped.
- A word of up to eight letters is played just as it was spelled, or not at all. A typed letter that the shore can't supply, even one such as Ä, stays in its place, struck through as missing, and counts toward the eight. While a word has one, it can't be played, no rain is previewed, and the message gives the reason for the first. If a tap frees a patch, the first missing letter like it takes that patch.
- A key that gives a letter outside A to Z is typed even with Alt held, or Ctrl and Alt together. Every other press with Alt, Ctrl or Command is left to the browser.
- Par is the number of words that the built-in planner needs, using only everyday words and no dams, so it can sometimes be beaten. Stars count only words. Par or better earns three stars, up to two words more earns two, and any other finish earns one.
- Restart asks first, and says how many words and dams would go. The stars stay. If another tab changes either while it asks, nothing is restarted. "Play again", after a finished survey, doesn't ask.
- Tabs that are open at the same lake show the same words and dams. If a tab has missed another's move at its lake, its next one is refused, and it catches up.
- A pink letter is *out of reach* if it's never on the shore, or if it isn't there now and is under in 3 letters or fewer, since no word could then begin with it on the shore. Where the prompt speaks of one, with dams or without, it says that no word can reach it. Its numbers and its bar still show its tide.
- Whenever the word can be played and would lose the survey, its warning shows, whatever the player did last. A refusal or a hint shows with it, and with the reason for a missing letter, and neither the map nor the rack moves. However the page is scrolled, the message is in view whenever Play is, and typing brings both back.
- From 667 by 375 up, the whole map, the message, the word, Play and the whole rack are in view together. On a phone that's held sideways the word and the rack have a column of their own, which stays put while the rest scrolls.
- With forced colors, as in a high-contrast theme, the page keeps its own colors. Buttons get a border, and the rack's letters in use are hollow, not faded.
- The daily lake goes by the device's own date.
- Only a lake whose own entry in the save can't be read starts afresh, even if the text is cut short or is no longer JSON. If it's unclear which lake was open, the first is opened. If two entries name one lake, it keeps the steps that can be taken there. A tab that was open before the damage goes on, and saves its own copy of the lakes that can't be read.
- After any of those, a line above the map says "Some saved progress couldn't be read." until a word or a dam's step has been saved. Undo, another lake and a reload leave it there. The browser keeps the old text under the key "shorelines-of-titan.unread", and nothing is saved until there's room for it there.
- Every lake's words, dams and stars are remembered, the daily and uncharted ones too. Those are listed under Lakes once a word has been played or a dam built there.

These are the rules of dams:

- A survey has two, and no more than two ever stand at once, covered ones included. A dam raises one patch's ground by 4. It can go on any patch of the shore, except an unsampled pink letter or a patch that already has one.
- Building it brings no rain, moves no liquid and changes no available letter. From then on it's ground like any other, and if it's covered it stays spent.
- A dry dam can be taken down, unless liquid beside it stands more than one unit above the patch's old height. Such a dam is holding back the lake, and is refused whatever lies behind it, so nothing ever pours through. Otherwise the patch goes back to that height, and the dam can be built again, there or elsewhere, any number of times. This too brings no rain, moves no liquid and changes no available letter.
- Dam is enabled while the survey is under way, and a dam is left or is dry. It clears the word being spelled, and each patch that can take a dam, or whose dam can be taken down, shows its height. Any other is refused with its reason, and the choice stays. With none left, the prompt asks for a dam to take down, and the reason for every patch with no dam is "Take a dam down first." If none can come down either, both read "No dam is left, and none can be taken down.", and so does the answer to Enter. A dam always has its own reason. Letter keys spell nothing.
- Choose by a tap on the map or the rack. By keyboard, the arrow keys move over the map and Space chooses, or Tab leads to the rack.
- The tide chart, the pink letters' numbers and the readouts show just what they'd be with the chosen dam. If an unsampled pink letter would then be out of reach, a warning names every such letter, even one that an earlier dam cut off. A refusal shows with it, and the dam can still be built.
- Choosing a patch that has a dam is choosing to take it down. The map shows it as about to go, Build reads "Take down", and the message gives both heights, unless a refusal takes their place. The tide chart, the numbers, the readouts and the warning go by the map without it. What follows about building holds for taking down too.
- Build builds the chosen dam, and so does Enter, unless it's pressing another button or choosing another letter of the rack. Cancel, Escape, Hint, Undo, a restart, another lake, a reload and another tab's step here all end the choosing and build nothing. Pressing Dam again, or declining a restart, keeps the choice.
- Wherever the map and Play are in view together, so are the map, the message, the rack, Build and Cancel while a dam is chosen. The map and the rack's tiles shrink if they have to.
- Every countdown, warning and hint goes by the dams that stand. A hint offers only words.
- Building a dam is a step, but not a word, and so is taking one down. Each is listed in its place among the words, and Undo takes back the last step of any kind. Restart and "Play again" give both dams back. A complete survey, and Restart's question, count every dam that was built, standing or not.
- A damaged save is played up to its first step that the rules refuse. A save from before there were dams opens with both still to build.

## What's proved

These hold for any map, any words and any dams, built or taken down. A *step* is a word played, a dam built or a dam taken down. The claims are in site/src/rules, and the longer proofs are in its proofs/.

- **No rain is lost or made.** The liquid on the map is always what it started with, plus the lake's rainfall for each letter played. Each unit falls on the probe's patch, runs along touching patches, and adds one to the depth of one patch.
- **Lakes spill at their lowest rim.** For each unit of rain:
  - Wherever it runs out of a lake onto dry ground, no patch of that lake's shore is lower, and the whole lake has already filled to that height.
  - If it reaches a full lake, it comes to rest no higher than any surface just beyond that lake's lowest rims. Which of two such rims it takes is only tested.
  - It never crosses dry ground, or comes to rest, above a surface that it has already crossed.
  - It covers dry ground only once every lake beside that patch stands higher all over. Liquid never stands more than one unit above a patch beside it.
- **The available letters are exactly the shore.** A lake is all the wet patches that are joined together, and the shore is the dry patches that touch the probe's lake. While a survey is under way, a word is accepted exactly when it uses only those, each at most once, has 3 to 8 letters, hasn't been played, and is found in the word list.
- **A drowned letter stays drowned,** and no later word samples it. A survey is complete exactly when every marked letter has been sampled, and lost exactly when one is under and unsampled.
- **No more than two dams ever stand, covered ones included.** The ground is always as it began, plus 4 under each dam that stands. Building a dam or taking one down moves no liquid and changes no available letter.
  - A dam can be built exactly when the survey is under way, one is left, and its patch is on the shore, has no dam and isn't an unsampled marked letter.
  - A dam can be taken down exactly when the survey is under way, it's on the shore, and no liquid beside it is more than one unit above the patch's old height. The patch then has that height, and one more dam is left. That every dry dam is on the shore is only tested.
  - A patch is refused with the request to take a dam down only when one can come down, and with the news that none can only when that's so. That the prompt follows suit is only tested.
  - The patches offered for choosing are exactly those two kinds, and the new height given for a chosen patch is the one that it gets. When Dam is enabled, and the count of dams built, are only tested.
- **A refused step changes nothing.** Which reason it's given is only tested, apart from the two above about taking a dam down.
- **Replaying a survey's steps gives that same survey,** which is how Undo, Restart and a reload work. Going back to an earlier step keeps all those before it. Any other list of steps is played up to the first that the rules refuse.
- **The tide forecast is exact, until a dam is next built or taken down.** It says just which patches are on the shore and which are under, now and after any more words. So a patch goes under with the very letter that its countdown gave, and a playable word gets a warning exactly when its own rain would lose the survey. The past that the tide chart's bars show is only tested.
- **A dam that would cut off a marked letter gets a warning.** The letters found for the warning are exactly the unsampled marked ones that the forecast has on the shore neither now nor after 3 or more letters. No words can reach them unless the dams change again. That the prompt doesn't promise one is only tested.
- **No refusal or hint hides a warning,** of a word or of a dam. Nor does one hide the reason for the first missing letter.
- **A word is offered for play just as it's spelled, or not at all.** A typed letter is added as that letter, and is missing only if no free patch of the shore has it. Taking a letter out leaves the others as they were, and its patch goes to the first missing letter like it. A word with a missing letter can't be played. Which keys count as letters, and the refusal of a ninth, are only tested.
- **Restart acts only after the player says yes.** What its question says is only tested. So is that Undo takes back just one step, and that "Play again" clears only a finished survey.
- **The planner's plans work.** A hint is the first word of a plan. With the dams left as they stand, the game accepts each of the plan's words in turn, and the survey is then complete. That the planner finds a plan when there is one, or a short one, is only tested, so "can't find a way to finish" isn't proved.
- **Saving keeps a lake's steps in order, and never lowers its stars.** Every other lake keeps its steps and stars, and only a new step ends the news of damage. The rules refuse a save exactly when the lake's saved steps aren't those that the tab last saw, and it then changes nothing.

The proofs stop at these places:

- **The page is only tested.** That covers handing the rules the right survey, shore, tides and saved steps, and all the wording and drawing of their answers, including the letters that a warning names. So it's only tested that a dam's preview is what Build or Take down gives.
- **Storing a save in the browser, and reading it back, is only tested.** Progress can still be lost if the storage is full, if the browser is killed, if a lake's own entry is damaged, or if an older release rewrites it. If two tabs save within a few milliseconds, one move can be lost.
- **Having no warning doesn't mean that the lake can still be finished.** No warning asks whether there will be words for the marked letters that are left.
- That nothing panics or runs forever, such as a drop, the forecast or the generator, is only tested.
- The proofs take the code's word for which patches touch. That those are a hexagon's six neighbors is only tested.
- The search of the word list is proved to find nothing but its words. That it finds every word of both lists, which the planner's plans rely on, is tested for each of them.

## What's checked at run time

Each time that a lake is opened, the planner has to finish it with everyday words, which gives its par. The generator tries again if it can't, and one of the nine lakes would panic.

## What's only tested

- Exactly where the rain ends up. On generated hills it's compared with a plain model of a level flood, and every lake is checked to be level to within one unit, also as ground is raised and lowered. Two rims of the same height are tried with every pair of grounds and surfaces below them, in a row of five patches.
- Games with dams at random places and times, six on each of the nine lakes. In three of the six, dams may be taken down too. The last forecast is compared with the real lakes after every step, and a plan that's found has to finish.
- A hundred random games on rough hills. At each step, the prompt and the warning of every dam that could be chosen are compared with what the real lake goes on to do, and each request to take a dam down with whether one comes down.
- Damaged saves. A save of four lakes is cut at every place, and has each character lost, changed or added to, and every entry that's still whole has to keep its steps and stars.
- Pars and stars. Each of the nine lakes is finished in par by following its hints. In rare cases the planner misses a plan, since it follows only one way to each position.
- That lakes stay the same from one version to the next. Tests pin the nine lakes, 7 dates, 13 seeds and both word lists, and load saves of two generated lakes in Chromium. A change that alters only other dates or seeds could still get through.
- Everything on the page. Tests in Chromium type, click and tap, read back the rack, the messages and the tide chart, and read the lakes, the shore and the marks from the canvas's pixels. After each event they check that the survey is the saved one of the lake that's shown, that the word being spelled is on its shore, that no missing letter has a free patch, that a chosen dam can be built or taken down, and that there's a warning exactly when the word would lose.
- The layouts. The map and the speller are checked to be in view at 20 sizes from 667 by 375 up, with a shore of 31 letters, the longest found on 1,000 generated lakes. With that shore, all that a dam is chosen with is checked to be in view at 26 sizes from 320 wide or 260 high, for building and for taking down. Two messages are checked to fit at 8 sizes from 320 wide up, and a dam's two at 5, for both. That's with one font, and not on a real phone.
- Forced colors, dark and light, as Chromium emulates them, and not in a real theme. The scripts in test/ compare every element's paint with the usual on 13 screens, and read the stars, the bars and the rack from the screen's pixels.
- The letters and numbers on the canvas. Tests read the text and place of every letter of the nine lakes, and the badges of a small one, before they're painted. On the first lake they also count the strokes of most painted letters and of three digits, which tells many shapes apart but not all. They read where a dam's heights are, and a pixel or two of a chosen dam, a built one and one that's about to go.

The weather and the look of a covered dam were checked only by eye. The tests run the code that makes the sounds, but nobody has listened to them.

## The code

| In site/src | |
|-|-|
| rules/ | The grid, the flow of rain, a survey and its dams, the word being spelled, the forecast, the planner, the lakes and the save. It has no vars or views. |
| words/ | The two word lists. |
| draw/ | The picture on the canvas, and the scene that animates the rain. |
| game.stet, sound.stet | The page's state, and what the player can do to it. |
| app.stet, views/ | The markup, its handlers, and which keys are the game's. |

words/dictionary.txt has the 40,000 or so lowercase American words of 3 to 8 letters in Vim's English spelling file, less the abbreviations, slurs and obscenities that were spotted. words/everyday.txt is a hand-picked 5,000 of them.

The page uses Stet's look, icons and dialogs. It leaves these parts:

- widgets/shortcuts, since the letter keys are for spelling and aren't commands.
- widgets/toasts, since messages belong in one fixed line beside the word.
- widgets/tooltips, since a canvas's patches aren't elements.
- extra/zoomable, since every map fits the screen and a tap has to pick a letter.
- extra/undo, since Undo replays the saved steps, and so still works after a reload.
