# Reviews

## 2027-01-09, at 3a47979

One small bug was found. None was found in the rain, the tides, the dams or the saves.

### Bug

1. **A letter that's typed with Option or Alt is dropped, and the rest is played as another word.**
   - Input: on a fresh Ontario Lacus, type H, O, ø (Option+O on a Mac), P and Enter. This was sent to Chromium as the key "ø" with Alt held, and wasn't tried on a real Mac. The key "ł" with Ctrl and Alt held, as AltGr can be reported, is dropped too.
   - Right answer: HOøP shows with the ø struck through, and isn't played. README.md says that a word "is played just as it was spelled, or not at all", and that a letter such as Ä stays in its place. The same key without Alt does that.
   - What it did: it showed HOP with no word of the ø, and played it.

### For the owner to decide

README.md allows each of these. The cases are on Ontario Lacus.

1. **Many dry dams can't be taken down, in just the case that the ticket is about.** This is README.md's open question, and it's no rare edge. Of all the dams that can be a first step on the nine lakes, 40 of the 96 that are still dry are refused after 5 letters, and 61 of 88 after 15. The ticket excepts only covered dams.
   - Build on the pale R and play SHORE. The R gets "That dam is holding back the lake", though none of the dry ground behind it is lower than the lake. Eight of those 61 have liquid on every side.
   - Build on the pale R and the pale E, play SHORE, and press Dam. It says "Choose a dam to take down", but both dams are refused, and any other patch gets "Take a dam down first."
2. **A hint sends the player to Undo when taking a dam down would do.** Build on the pale D, play SHORE and press Hint: "The probe can't find a way to finish from here. Try Undo." Taking the dam down, and playing WING, PIANO and AID, earns three stars. The ticket was meant to spare that Undo.
3. **One damaged entry hides every lake's progress, and nothing says so.** With a save that's cut short, or that has 4 stars at another lake, the game starts afresh. The old text is kept under another key, which a player can't reach from the page.
4. **Going back to an older release cuts saves short.** Build on the pale D, play SHORE, take the dam down, and play WING and PIANO. Then load the page of 0a49e37 and choose any lake: only the dam and SHORE are left. A tab that was merely left open did no harm, though README.md's limits say that it does. Once the new page had been opened, the old one's saves were refused with "Your changes couldn't be saved on this device."

### What was tried

- The built page in Chromium, against a model of the rules in Python: 111 random games across two tabs, with 844 words, 471 dams built and 335 taken down, and hints, Undo and reloads. The racks, countdowns, previews, warnings and lists all agreed.
- The rules alone: 3,600 dates from 2027 on and 3,600 seeds all gave a lake. In 1,600 games with dams moved at random, every lake stayed level and the tide chart's past was right. In 41 positions where a hint found no way, a wider search found none either.
- Double clicks and taps on Play at 11 sizes, a held Enter, Enter after a click elsewhere, capitals and other alphabets, and three time zones.
- Full storage, which is warned of, a frozen tab, the Back button, damaged saves, and tabs with the two earlier releases.
- A save of 5,000 dam steps on Kraken Mare. It opened in 0.4 s, and each step took 0.2 s or less.

Not tried: a real phone, other browsers, a screen reader, the sounds, and two saves within milliseconds.

## 2027-01-09, a second review, at e0e7de2

Two small bugs were found, where the first review didn't look. The code hasn't changed since, so all that it found still stands.

### Bugs

1. **A dam can cut off a pink letter with no warning, and the page then says that the shore will reach it.**
   - Input: on a fresh Punga Mare, type and play PART and FORCE. A hint can still finish from here, and offers ACE. Press Dam, choose the pale A of height 9, and build. Then type a letter and delete it, to see the prompt.
   - Right answer: "This dam would leave X out of reach!", and afterward "As things stand, the shore won't reach the pink X." With the dam, X is under in 3 letters and isn't on the shore yet. No word is shorter than 3, so no word can begin with X on the shore. README.md says that a letter that "would then never be on the shore" is named in a warning, and that the prompt says so too. It also lists "A dam that would cut off a marked letter gets a warning" as proved.
   - What it did: it said only "A dam would raise this A from 9 to 13", with X "Reached in 2 · under in 3". The prompt was "Spell a word with the pale letters. Rain will bring the shore to the pink X." ARE, a shortest word, then got its own warning and lost the survey, with X never in the rack.
   - It can be a first step. On the lake of 2027-02-15, choosing the second I in the rack gives X "Reached in 1 · under in 2", and no warning. With the rules alone, random games found such a dam on five of the nine lakes, counting only surveys that could be finished without it.
2. **In a high-contrast theme, lakes show three stars whatever was earned.**
   - Input: turn on forced colors, as a Windows contrast theme does. This was emulated in Chromium, and wasn't tried on Windows. On a fresh Ontario Lacus play SHORE, WING, SIGN, CAP, CON and AID, and open Lakes.
   - Right answer: two stars for 6 words at par 4, and none for the lakes that haven't been played.
   - What it did: the outcome had three solid stars, beside "Finish in 4 for three stars." Under Lakes, every lake but the open one had three solid stars too. The tide chart's bars also vanish, and after SHORE and WING the rack's pink P looks just like its pale P.

### For the owner to decide

1. **A browser that crashes or is killed can lose a finished lake.** On Ontario Lacus play SHORE, wait 8 seconds, and finish with WING, PIANO and AID. Kill Chromium 30 seconds later: the game reopens with only SHORE and no stars, and says nothing. Killed after 70 seconds, or closed properly at once, it kept everything. The delay is the browser's, but README.md says that "The browser keeps your progress", and this isn't among the losses that it lists.

### What was tried

- The rules alone: on 1,500 daily lakes and 6,000 uncharted ones, following the hints finished in par, with everyday words. The first 120 of those days were played on the built page with the same words, and each ended in par there too.
- A shore of 32 letters, one more than the longest that README.md knows: Uncharted lake 901187 after WELFARE and COACH. All that it promises was in view at 196 sizes from 667 by 375 up, for a word and for a dam.
- Double taps or clicks on a lake, Next lake, Play again, Dam, Build, Cancel, Restart and Keep playing, at 8 sizes. None took a second step.
- Typing after a dialog closes, after the focused button is disabled, and after another tab undoes a finished survey.
- Blocked storage, which is warned of, and the game goes on. Two tabs that save at once, at different lakes, lose one move as README.md says. They lost none at 20 ms apart or more, unless the second tab was kept busy meanwhile.
- The sounds of typing, rain, a finish and a refusal, measured but not heard. None clips, and muting stops new ones.
- A processor slowed six times. A hint on Kraken Mare took 0.4 s, and a new uncharted lake 1.2 s at most.
- The dictionary against some 2,700 words from English manuals and licenses. The commonest that it lacks are jargon.

Not tried: a real phone, other browsers, and a real screen reader.
