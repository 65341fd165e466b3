// The dialog that lists the lakes to visit.
import icons { Icon }
import time
import widgets/dialog
import ../draw/camera
import ../game
import ../rules/lakes { Lake }
import ../rules/mission { LakeNumber, Site }
import ./outcome { Stars }
import ./speller

fn local_date() -> time.Date { time.date(Clock.now() + 1m * Window.utc_offset_minutes()) }

pub view Atlas(on.close) {
  var today = local_date()
  live played_before = game.save.progress.generated_sites().filter(site => site != :daily(@today))

  fn leave() {
    on.close()
    speller.focus_word()
  }

  <dialog.Dialog class="atlas" aria-label="Lakes" on.close={on.close()}>
    <header>
      <h2>"Choose a lake"</h2>
      <button class="ghost icon" aria-label="Close" on.click={on.close()}>
        <Icon name={icons.x}/>
      </button>
    </header>
    <div class="places">
      for number, lake in lakes.all key number {
        <Place site={:charted(LakeNumber(number))} name={lake.name} on.visit={leave()}>
          <Thumbnail lake={lake}/>
        </Place>
      }
      <Place site={:daily(@today)} name="Today's lake" on.visit={leave()}>
        <Icon name={icons.calendar_days}/>
      </Place>
      <button
        class="place plain"
        aria-label="Uncharted lake"
        on.click={
          game.visit_uncharted()
          leave()
        }
      >
        <Icon name={icons.compass}/>
        <strong>"Uncharted lake"</strong>
        <small>"New every time"</small>
      </button>
    </div>
    if not @played_before.is_empty() {
      <h3>"Played before"</h3>
      <div class="places wide">
        for at, site in @played_before key at {
          <Place site={site} name={site.title()} on.visit={leave()}/>
        }
      </div>
    }
  </dialog.Dialog>
}

view Place(site: Site, name: Str, children: view(), on.visit) {
  <button
    class="place plain"
    aria-current={site == game.mission.site}
    on.click={
      game.visit(site)
      on.visit()
    }
  >
    children()
    <strong>{name}</strong>
    <Stars count={game.save.progress.attempt_at(site).stars}/>
  </button>
}

view Thumbnail(lake: Lake) {
  live chart = lake.chart()

  spots = @chart.land.grid.spots
  middle = (camera.center(spots[0], 0.0) + camera.center(spots[spots.size - 1], 0.0)) / 2.0

  <svg class="thumbnail" viewBox="{middle.x - 400.0} {middle.y - 240.0} 800 480" aria-hidden="true">
    for patch, spot in spots key patch {
      corners = List.filled_by(6, number => camera.center(spot, 0.0) + camera.corner(number))
      <polygon
        points={corners.map(corner => "{corner.x.round()},{corner.y.round()}").join(" ")}
        fill="hsl(26 52% {14 + @chart.land.ground[patch] * 2}%)"
        class.wet={@chart.land.is_wet(patch)}
        class.mark={@chart.marked.has(patch)}
      />
    }
  </svg>
}
