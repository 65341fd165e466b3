import ./chart
import ./fixtures { cove }

test "the cove's tides are those worked out by hand" {
  tides = forecast(cove().land, 5, 1)
  expect tides[6] == Tide { opens: 0, closes: 7 }
  expect tides[2] == Tide { opens: 7, closes: 11 }

  // The probe's own patch starts under, and the hollow fills before the shore reaches it.
  expect tides[5] == Tide { opens: 0, closes: 0 }
  expect tides[7] == Tide { opens: 3, closes: 3 }
}

type Height = u8 where it <= 6
type Rate = Int where 1 <= it <= 4

test "the forecast agrees with the shore, whatever the lengths of the words" (
  heights: [Height; 19],
  rainfall: Rate,
  lengths: List<Rate>,
) {
  var land = Land.dry(chart.centered_rows([3, 4, 5, 4, 3]), heights.map(height => u8(height)))
  probe = land.add_drop(9).last() else panic("a route is never empty")
  tides = forecast(land, probe, rainfall)
  var letters = 0
  for length in lengths {
    expect land.patches_where(patch => tides[patch].is_open(letters)) == land.shore(probe)
    expect every patch in 0..19 { land.is_wet(patch) == (tides[patch].closes <= letters) }
    land.rain(probe, (length + 2) * rainfall)
    letters += length + 2
  }
}
