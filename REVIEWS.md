# Reviews

## 2027-01-09, at 3a47979

One small bug was found. None was found in the rain, the tides, the dams or the saves.

### Bug

1. **A letter that's typed with Option or Alt is dropped, and the rest is played as another word.**
   - Input: on a fresh Ontario Lacus, type H, O, ø (Option+O on a Mac), P and Enter. This was sent to Chromium as the key "ø" with Alt held, and wasn't tried on a real Mac. The key "ł" with Ctrl and Alt held, as AltGr can be reported, is dropped too.
   - Right answer: HOøP shows with the ø struck through, and isn't played. README.md says that a word "is played just as it was spelled, or not at all", and that a letter such as Ä stays in its place. The same key without Alt does that.
   - What it did: it showed HOP with no word of the ø, and played it.

### For the owner to decide

README.md allows each of these. The cases are on Ontario Lacus.

1. **Many dry dams can't be taken down, in just the case that the ticket is about.** This is README.md's open question, and it's no rare edge. Of all the dams that can be a first step on the nine lakes, 40 of the 96 that are still dry are refused after 5 letters, and 61 of 88 after 15. The ticket excepts only covered dams.
   - Build on the pale R and play SHORE. The R gets "That dam is holding back the lake", though none of the dry ground behind it is lower than the lake. Eight of those 61 have liquid on every side.
   - Build on the pale R and the pale E, play SHORE, and press Dam. It says "Choose a dam to take down", but both dams are refused, and any other patch gets "Take a dam down first."
2. **A hint sends the player to Undo when taking a dam down would do.** Build on the pale D, play SHORE and press Hint: "The probe can't find a way to finish from here. Try Undo." Taking the dam down, and playing WING, PIANO and AID, earns three stars. The ticket was meant to spare that Undo.
3. **One damaged entry hides every lake's progress, and nothing says so.** With a save that's cut short, or that has 4 stars at another lake, the game starts afresh. The old text is kept under another key, which a player can't reach from the page.
4. **Going back to an older release cuts saves short.** Build on the pale D, play SHORE, take the dam down, and play WING and PIANO. Then load the page of 0a49e37 and choose any lake: only the dam and SHORE are left. A tab that was merely left open did no harm, though README.md's limits say that it does. Once the new page had been opened, the old one's saves were refused with "Your changes couldn't be saved on this device."

### What was tried

- The built page in Chromium, against a model of the rules in Python: 111 random games across two tabs, with 844 words, 471 dams built and 335 taken down, and hints, Undo and reloads. The racks, countdowns, previews, warnings and lists all agreed.
- The rules alone: 3,600 dates from 2027 on and 3,600 seeds all gave a lake. In 1,600 games with dams moved at random, every lake stayed level and the tide chart's past was right. In 41 positions where a hint found no way, a wider search found none either.
- Double clicks and taps on Play at 11 sizes, a held Enter, Enter after a click elsewhere, capitals and other alphabets, and three time zones.
- Full storage, which is warned of, a frozen tab, the Back button, damaged saves, and tabs with the two earlier releases.
- A save of 5,000 dam steps on Kraken Mare. It opened in 0.4 s, and each step took 0.2 s or less.

Not tried: a real phone, other browsers, a screen reader, the sounds, and two saves within milliseconds.
