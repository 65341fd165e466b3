# Shorelines of Titan

A word game on Saturn's moon Titan. Your probe floats on a methane lake, and every patch of ground has a letter. Spell words with the letters on the shore. Each letter brings rain, which drowns low ground, reaches new letters and spills into the next hollow. Use every pink letter in a word before it goes under.

Type a word and press Enter, or tap its letters on the map or in the rack. The tide chart shows when each pink letter will be on the shore, and waves on the map show what your word would drown. There are nine lakes, a daily one and endless uncharted ones. The browser keeps your progress.

It's written in Stet, whose pages are experimental. It has been tried only in Chromium, which the page tests need, along with Node 22.15 or later.

    stet run --watch    # serves it at http://127.0.0.1:8080
    stet test
    stet prove
    stet release        # writes the site to site/dist

## The rules

These come from SPEC.md:

- Rain is counted in whole units, in proportion to a word's length, and none disappears.
- A lake overflows at its lowest rim first.
- The available letters are exactly the dry patches that touch the probe's lake when the word begins.

SPEC.md left these open:

- A word has 3 to 8 letters, uses a patch at most once, and can't be played twice in a survey. Its patches needn't touch each other.
- A word samples its letters first, and then its rain falls, all of it on the probe's lake. The probe stays where it is, and the map's edge is a wall.
- One unit covers one patch to a depth of one. A lake fills its top layer before it covers dry ground of the same height.
- Of two rims of the same height, a lake spills over the one with the lower surface beyond it, at the first step down. That's the ground if it's dry, and the level of the lake if it isn't. If those are equal too, it takes the one that comes first on the map, in reading order.
- A survey is lost as soon as a marked letter goes under unsampled. Undo and hints are free.
- A typed letter takes a marked patch if the shore has one. A tap takes the patch that's tapped.
- Par is the number of words that the built-in planner needs, using only everyday words, so it can sometimes be beaten. Par or better earns three stars, up to two words more earns two, and any other finish earns one.
- The daily lake goes by the device's own date. Only the latest daily lake and the latest uncharted one are remembered.

## What's proved

These hold for any map and any words. The claims are in site/src/rules.

- **No rain is lost or made.** The liquid on the map is always what it started with, plus the lake's rainfall for each letter played. Each unit adds one to the depth of one patch, which it reaches by a path of touching patches.
- **Lakes spill at their lowest rim.** Wherever a unit runs out of a lake onto dry ground, no patch of that lake's shore is lower, and the whole lake has already filled to that height. Liquid never stands more than one unit above a patch beside it.
- **The available letters are exactly the shore.** A lake is all the wet patches that are joined together, and the shore is exactly the dry patches that touch the probe's. While a survey is under way, a word is accepted exactly when it uses only those, each at most once, has 3 to 8 letters, hasn't been played, and is found in the word list. A refused word changes nothing.
- **A drowned letter stays drowned,** and no later word samples it. A survey is complete exactly when every marked letter has been sampled, and lost exactly when one is under and unsampled.
- Saving an attempt at a lake never lowers that lake's stars.

The proofs are about calls that return. That a drop always comes to rest without a panic is only tested. So is that the search of the word list finds every word in it, though it's proved to find nothing else.

## What's only tested

- Where the rain ends up. On generated hills it's compared with a plain model of a level flood, and every lake is checked to be level to within one unit.
- The tide forecast, which gives the countdowns and the warnings. It's compared with the real shore on generated maps.
- Pars and hints. Each of the nine lakes is finished in par by following its hints. A generated lake is offered only after the planner has found a way to finish it.
- Everything on the page. Tests in Chromium type, click and tap, read back the rack, the messages and the tide chart, and read the lakes, the shore and the marks from the canvas's pixels.

The letters and numbers on the canvas, and the weather, were checked only by eye. The tests run the code that makes the sounds, but nobody has listened to them.

## The code

| In site/src | |
|-|-|
| rules/ | The grid, the flow of rain, a survey, the forecast, the planner and the lakes. It has no vars or views. |
| words/ | The two word lists. |
| draw/ | The picture on the canvas, and the scene that animates the rain. |
| game.stet, sound.stet | The page's state, and what the player can do to it. |
| app.stet, views/ | The markup and its handlers. |

words/dictionary.txt has the 40,000 or so lowercase American words of 3 to 8 letters in Vim's English spelling file, less the abbreviations, slurs and obscenities that were spotted. words/everyday.txt is a hand-picked 5,000 of them.

The page uses Stet's look, icons and dialogs. It leaves these parts:

- widgets/shortcuts, since the letter keys are for spelling and aren't commands.
- widgets/toasts, since messages belong in one fixed line beside the word.
- widgets/tooltips, since a canvas's patches aren't elements.
- extra/zoomable, since every map fits the screen and a tap has to pick a letter.
- extra/undo, since Undo replays the saved words, and so still works after a reload.
