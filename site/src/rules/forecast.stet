// When each patch will be on the shore. Rain always falls on the probe's lake, so the shoreline
// depends only on how many letters have been spelled, and can be worked out in advance.
import ./grid { Patch }
import ./land { Land }

// A word can use the patch if it begins when at least `opens` letters have been spelled, and fewer
// than `closes`. At `closes`, the patch is under. The two are equal if it's never on the shore.
pub data Tide { opens: Int, closes: Int }

pub fn Tide.is_open(self, letters_spelled: Int) -> Bool { @opens <= letters_spelled < @closes }
pub fn Tide.letters_left(self, letters_spelled: Int) -> Int { @closes - letters_spelled }
pub fn Tide.length(self) -> Int { @closes - @opens }

// Returns each patch's tide, by raining until the whole map is under.
pub fn forecast(take land: Land, probe: Patch, rainfall: Size) -> List<Tide> {
  var tides = List.filled(land.size(), Tide { opens: 0, closes: 0 }), letters = 0
  while land.depth.has(0) {
    letters += 1
    shore = land.shore(probe)
    for patch, edit tide in tides {
      if land.is_wet(patch) { continue }
      tide.closes = letters
      if not shore.has(patch) { tide.opens = letters }
    }

    land.rain(probe, rainfall)
  }

  tides
}
