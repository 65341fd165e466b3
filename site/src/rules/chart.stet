// A chart is a puzzle as it stands before the first word.
import ./grid { Grid, Patch, Spot }
import ./land { Land }

pub type Letter = u8 where 'a' <= it <= 'z'

// How many units of rain each letter of a word brings.
pub type Rainfall = Int where 1 <= it <= 9

pub data Chart {
  land: Land,
  letters: List<Letter>,
  probe: Patch,
  marked: List<Patch>,
  rainfall: Rainfall,
}
  where letters.size == land.depth.size
    and probe < land.depth.size
    and land.depth[probe] > 0
    and every patch in marked { patch < land.depth.size }

pub spec fn Chart.letters_of(self, patches: [Patch]) -> [u8] {
  patches.map(patch => if patch < @letters.size { u8(@letters[patch]) } else { 0 })
}

pub fn Chart.spell(self, patches: [Patch]) -> Text {
  claim result.size == patches.size
  claim every at in 0..patches.size { result[at] == @letters[patches[at]] }
  claim result.bytes == @letters_of(patches)

  var text = ""
  for patch in patches { text.push(@letters[patch]) }
  text
}

// Lays out rows of the given sizes one below another, each centered.
pub fn centered_rows(sizes: [Size]) -> Grid {
  widest = sizes.max() else 0
  var spots = List<Spot>()
  for row, size in sizes {
    for at in 0..size {
      spots.push(Spot { column: u8(widest - size + 2 * at), row: u8(row) })
    }
  }

  Grid(spots)
}

// Reads a map, whose rows are centered and so have to differ in size by an odd number. A patch is
// its letter and its height, as in `e3`, and a capital is marked. `e0~5` starts with five units of
// rain on that patch, and so does `e0@5`, which is also where the probe floats.
pub fn Chart.parse(map: Str, rainfall: Rainfall) -> Chart? {
  entries = map.words().list()
  var letters = List<Letter>(), ground = List<u8>(), pools = List<u8>()
  for entry in entries {
    (letter, height, pool) = try parse_patch(entry)
    letters.push(letter)
    ground.push(height)
    pools.push(pool)
  }

  grid = centered_rows(map.lines().map(line => line.words().list().size))
  var land = Land.dry(grid, ground)
  for patch, pool in pools { land.rain(patch, pool) }

  probe = try entries.find_where(entry => entry.has('@'))
  marked = land.patches_where(patch => entries[patch][0] is 'A'..='Z')
  if letters.size != land.size() or probe >= land.size() or not land.is_wet(probe) { return none }
  Chart { land, letters, probe, marked, rainfall }
}

fn parse_patch(entry: Str) -> (Letter, u8, u8)? {
  letter = try Letter.of(try entry.lower_ascii().bytes.first())
  (height, pool) = entry[1..].cut(if entry.has('@') { '@' } else { '~' })
  (letter, try u8.of(try height.to_int()), try u8.of(try (pool else "0").to_int()))
}
