import ../rules/chart { Chart }
import ../rules/lakes
import ../rules/land { Land }
import ../rules/survey { Survey }
import ./camera { Camera }

test "every lake shows its map's letters, each where a click picks it, as the lakes rise" {
  lake = lakes.all[each(0..9)]
  letters = lake.map.words().list().map(entry => entry[..1].upper_ascii())
  var chart = lake.chart()
  camera = Camera(chart.land, 1000.0, 560.0)
  for _ in 0..4 {
    scene = Scene(Survey(chart))
    shore = chart.land.shore(chart.probe)
    for patch, letter in letters {
      label = label_of(scene, patch)
      expect label.text == letter
      expect camera.patch_at(chart.land, camera.to_canvas(label.center)) == patch
      expect (label.color == ink.css()) == shore.has(patch)
    }

    chart = Chart { ..chart, land: after_rain(chart, 10 * chart.rainfall) }
  }
}

fn after_rain(chart: Chart, units: Size) -> Land {
  var land = chart.land
  land.rain(chart.probe, units)
  land
}
