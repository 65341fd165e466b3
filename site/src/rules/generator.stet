// Makes up charts. Chance proposes a landscape, and the planner has to finish it before it's used.
import random { Rng }
import ../words/words
import ./chart { Chart, Letter }
import ./forecast { Tide }
import ./grid { Grid, Patch, Spot }
import ./land { Land }
import ./planner
import ./survey { Survey }

const rows: List<Size> = [6, 7, 8, 9, 10, 9, 8, 7, 6]
const hollow_count = 3
const highest_ground = 20
const smallest_shore = 11
const rainfall = 6

// Each marked patch gets a different one of these letters.
const marked_letters = "bfghkmpvwxyz"
const mark_count = 5

// The marked letters go under between these two counts of letters spelled.
const first_sinking = 5
const last_sinking = 44

// The same seed always gives the same chart, which can be finished with everyday words. Saved
// attempts rely on that from one version to the next, so mission.tests pins some of the charts.
pub fn generate(seed: Int) -> Chart {
  var rng = random.new(seed)
  loop {
    if propose(edit rng) is some(found) { return found }
  }
}

fn propose(edit rng: Rng) -> Chart? {
  grid = chart.centered_rows(rows)
  centers = try place_hollows(grid, edit rng)
  var land = Land.dry(grid, carve(grid, centers, edit rng))
  probe = try land.add_drop(centers[0]).last()
  for center in centers[1..] { land.rain(center, rng.below(8)) }
  while land.shore(probe).size < smallest_shore {
    // A lake that's hemmed in by the map's edge may never have a long enough shore.
    if land.lake(probe).size > smallest_shore { return none }
    land.rain(probe, 1)
  }

  if not merges_midway(land, probe, centers[1..]) { return none }

  tides = forecast.forecast(land, probe, rainfall)
  marked = try choose_marks(grid, tides, edit rng)
  var letters = deal_letters(tides, edit rng)
  for at, letter in rng.sample(marked_letters.bytes, marked.size) {
    letters[marked[at]] = Letter(letter)
  }

  proposed = Chart { land, letters, probe, marked, rainfall }
  _ = try planner.plan(Survey(proposed), tides, words.everyday)
  proposed
}

// The distance between two spots, in patches.
fn distance(a: Spot, b: Spot) -> F64 {
  ((F64(a.column) - F64(b.column)) / 2.0).hypot((F64(a.row) - F64(b.row)) * 0.866)
}

// Hollows stay off the map's edge, and far enough apart to have ridges between them.
fn place_hollows(grid: Grid, edit rng: Rng) -> List<Patch>? {
  var centers = List<Patch>()
  for patch in shuffled_patches(grid, edit rng) {
    is_apart = centers.all(other => distance(grid.spots[patch], grid.spots[other]) > 3.9)
    if grid.neighbors[patch].size == 6 and is_apart { centers.push(patch) }
    if centers.size == hollow_count { return centers }
  }

  none
}

// Each hollow is a rough bowl, and the ground is the lowest bowl at each spot. The probe's is the
// first, and is higher than the rest, so that it has somewhere to spill.
fn carve(grid: Grid, centers: [Patch], edit rng: Rng) -> List<u8> {
  var heights = List.filled(grid.size(), F64(highest_ground))
  for at, center in centers {
    floor = if at == 0 { 1.5 } else { rng.float() * 3.0 - 2.0 }
    slope = if at == 0 { 3.4 } else { 4.0 + rng.float() * 2.5 }
    for patch, spot in grid.spots {
      heights[patch] = min(heights[patch], floor + slope * distance(spot, grid.spots[center]))
    }
  }

  heights.map(height => u8((height + rng.float() * 4.5 - 1.0).to_int_clamped(0, highest_ground)))
}

// The probe's lake should take a while to reach another hollow, but should reach one.
fn merges_midway(take land: Land, probe: Patch, hollows: [Patch]) -> Bool {
  land.rain(probe, last_sinking * rainfall / 4)
  if land.lake(probe).any(patch => hollows.has(patch)) { return false }
  land.rain(probe, last_sinking * rainfall / 2)
  land.lake(probe).any(patch => hollows.has(patch))
}

// Prefers patches whose tides are short, and keeps them apart both on the map and in time.
fn choose_marks(grid: Grid, tides: [Tide], edit rng: Rng) -> List<Patch>? {
  var marked = List<Patch>()
  for patch in shuffled_patches(grid, edit rng).sorted_by(patch => tides[patch].length()) {
    tide = tides[patch]
    is_apart = marked.all(
      other => not grid.touches(patch, other) and (tides[other].closes - tide.closes).abs() >= 4
    )
    if first_sinking <= tide.closes <= last_sinking and tide.length() >= 2 and is_apart {
      marked.push(patch)
    }

    if marked.size == mark_count { break }
  }

  // A survey would be over too soon if no letter had to be waited for.
  has_late_mark = marked.any(patch => tides[patch].opens > last_sinking / 3)
  if marked.size == mark_count and has_late_mark { marked } else { none }
}

fn shuffled_patches(grid: Grid, edit rng: Rng) -> List<Patch> {
  var patches = List.filled_by(grid.size(), patch => Patch(patch))
  rng.shuffle(edit patches)
  patches
}

// Patches that are on the shore at about the same time get the letters of the same word, so that
// every shore has a fair share of vowels.
fn deal_letters(tides: [Tide], edit rng: Rng) -> List<Letter> {
  var supply = List<u8>()
  while supply.size < tides.size {
    supply.extend(rng.choice(words.everyday) else panic("there are no everyday words"))
  }

  order = List
    .filled_by(tides.size, patch => Patch(patch))
    .sorted_by(patch => (tides[patch].length() == 0, tides[patch].opens + tides[patch].closes))
  var letters = List.filled(tides.size, Letter('e'))
  for at, patch in order { letters[patch] = Letter(supply[at]) }
  letters
}
