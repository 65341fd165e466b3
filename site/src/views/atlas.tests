import test_tabs { BrowserTab, css, open_blank_tab }
import ../player { choose_lake, draft, log, open_game, play, rack, restart, title, type_keys }
import ../stored { reload_with, saved, store }

with test_tabs

test "each lake keeps its own words, even after a reload" {
  tab = open_game()
  play(tab, "shore")
  type_keys(tab, "wi")
  choose_lake(tab, "Kivu Lacus")
  expect title(tab) == "Kivu Lacus" and draft(tab) == "" and log(tab) == []
  play(tab, "bet")
  tab.reload()
  expect title(tab) == "Kivu Lacus" and log(tab) == ["BET +15"]
  choose_lake(tab, "Ontario Lacus")
  expect log(tab) == ["SHORE +20"] and rack(tab) == "DGHINNOOPSW"
}

test "stars outlast a restart, and another tab's saving" {
  set_time_limit(120s)
  (tab, other) = (open_game(), open_game())
  play(tab, "shore wing piano aid")
  tab.click("Next lake")
  expect title(tab) == "Kivu Lacus"
  restart(other)
  play(other, "hen")
  tab.click("Lakes")
  expect tab.texts(css(".place:has(.earned) strong")) == ["Ontario Lacus"]
  expect tab.count(css(".place .earned")) == 3
}

test "typing in the dialog doesn't spell, and Escape closes only the dialog" {
  tab = open_game()
  type_keys(tab, "he")
  tab.click("Lakes")
  type_keys(tab, "n")
  tab.press("escape")
  expect draft(tab) == "HE" and not tab.is_visible("Choose a lake")
}

test "everyone gets the same daily lake, and uncharted lakes differ" {
  set_time_limit(120s)
  (tab, stranger) = (open_game(), open_game(browser: "another"))
  choose_lake(tab, "Today's lake")
  choose_lake(stranger, "Today's lake")
  expect title(tab).starts_with("The lake of 20") and rack(tab) == rack(stranger)
  choose_lake(tab, "Uncharted lake")
  (first_title, first_rack) = (title(tab), rack(tab))
  tab.reload()
  expect title(tab) == first_title and rack(tab) == first_rack
  choose_lake(tab, "Uncharted lake")
  expect title(tab) != first_title and rack(tab) != first_rack
}

test "a damaged save is played only as far as the rules allow" {
  tab = open_game()
  play(tab, "shore wing")
  whole = saved(tab)
  expect whole.contains("[23,")
  store(tab, whole.replace("[23,", "[999,"))
  tab.reload()
  expect log(tab) == ["SHORE +20"]
  store(tab, "nonsense")
  tab.reload()
  expect title(tab) == "Ontario Lacus" and log(tab) == []
}

// The maps are those that rules/mission.tests pins. Here the browser's own arithmetic makes them.
const daily_save = """
  \{"site":\{"daily":"2027-01-09"},"attempts":[\{"site":\{"daily":"2027-01-09"},"stars":0,
  "played":[[57,33,58],[59,49,34,53,24,15],[60,22,58,44,34,31,15,59],[31,8,35],[21,8,39,54,60]]}]}
  """
const uncharted_save = """
  \{"site":\{"uncharted":7},"attempts":[\{"site":\{"uncharted":7},"stars":0,"played":
  [[52,51,25,61],[46,25,51,26,66,24,54],[24,26,32,65,47,41],[24,3,9,68,29,41,25,16],[63,24,13]]}]}
  """

test "attempts that the first version saved at generated lakes still load whole" {
  tab = open_game()
  reload_with(tab, daily_save)
  expect title(tab) == "The lake of 2027-01-09" and tab.is_visible("Survey complete")
  expect log(tab) == ["ZOO +18", "DESIGN +36", "THOUSAND +48", "AIM +18", "PIVOT +30"]
  reload_with(tab, uncharted_save)
  expect title(tab) == "Uncharted lake 7" and tab.is_visible("Survey complete")
  expect log(tab) == ["FELT +24", "BLENDER +42", "ENZYME +36", "ENTIRELY +48", "FEW +18"]
}

test "an uncharted lake can be taken up again after a look at another lake" {
  tab = open_game()
  reload_with(tab, uncharted_save)
  choose_lake(tab, "Kivu Lacus")
  choose_lake(tab, "Uncharted lake 7")
  expect title(tab) == "Uncharted lake 7" and log(tab).size == 5
}

// The page's clock starts on 2027-03-01.
const sites_of_every_kind = [
  `{"charted":2}`,
  `{"daily":"2027-03-01"}`,
  `{"daily":"2027-02-28"}`,
  `{"daily":"2027-03-02"}`,
  `{"uncharted":7}`,
  `{"uncharted":8}`,
]

test "every lake that's saved has one button, with its stars, that leads back to it" {
  set_time_limit(120s)
  attempts = sites_of_every_kind.map(site => `{"stars":1,"site":` + site + "}")
  tab = open_game()
  store(tab, `{"attempts":[` + attempts.join(",") + "]}")
  tab.click("Lakes")
  names = tab.texts(css(".place:has(.earned) strong"))
  tab.click("Close")
  titles = names.map(name => {
    choose_lake(tab, name)
    title(tab)
  })

  expect titles.sorted() == [
    "Neagh Lacus",
    "The lake of 2027-02-28",
    "The lake of 2027-03-01",
    "The lake of 2027-03-02",
    "Uncharted lake 7",
    "Uncharted lake 8",
  ]
}

test "a word that's taken back stays so after a reload" {
  tab = open_game()
  play(tab, "shore wing")
  tab.click("Undo")
  tab.reload()
  expect log(tab) == ["SHORE +20"]
}

fn daily_title_in(time_zone: Str) -> Text {
  tab = open_blank_tab(browser: time_zone)
  tab.set_time_zone(time_zone)
  tab.set_frame_rate(4)
  tab.visit("/")
  choose_lake(tab, "Today's lake")
  title(tab)
}

// These two places are 25 hours apart, so their dates always differ.
test "the daily lake goes by the player's own date" {
  expect daily_title_in("Pacific/Kiritimati") > daily_title_in("Pacific/Pago_Pago")
}
