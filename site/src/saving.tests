// What the browser keeps between visits. damage.tests and tabs.tests have the harder cases.
import test_tabs
import ./player {
  dams_left, draft, log, open_game, outlooks, play, rack, title, type_keys, visit_lake,
}
import ./stored { reload_with }

with test_tabs

test "each lake keeps its own words, even after a reload" {
  tab = open_game()
  play(tab, "shore")
  type_keys(tab, "wi")
  visit_lake(tab, "Kivu Lacus")
  expect title(tab) == "Kivu Lacus" and draft(tab) == "" and log(tab) == []
  play(tab, "bet")
  tab.reload()
  expect title(tab) == "Kivu Lacus" and log(tab) == ["BET +15"]
  visit_lake(tab, "Ontario Lacus")
  expect log(tab) == ["SHORE +20"] and rack(tab) == "DGHINNOOPSW"
}

test "a word that's taken back stays so after a reload" {
  tab = open_game()
  play(tab, "shore wing")
  tab.click("Undo")
  tab.reload()
  expect log(tab) == ["SHORE +20"]
}

test "the sound stays off after a reload" {
  tab = open_game()
  tab.click("Turn sound off")
  tab.reload()
  play(tab, "hen")
  expect tab.is_visible("Turn sound on") and log(tab).size == 1
}

test "the game goes on while nothing can be saved, and is saved once it can be" {
  tab = open_game()
  tab.set_storage_full(true)
  play(tab, "shore wing")
  tab.click("Undo")
  expect log(tab) == ["SHORE +20"]
  tab.set_storage_full(false)
  play(tab, "hop")
  tab.reload()
  expect log(tab) == ["SHORE +20", "HOP +12"]
}

// The saves below are as older releases wrote them, so they have to stay as literal text.

// The maps are those that rules/mission.tests pins. Here the browser's own arithmetic makes them.
const daily_save = """
  \{"site":\{"daily":"2027-01-09"},"attempts":[\{"site":\{"daily":"2027-01-09"},"stars":0,
  "played":[[57,33,58],[59,49,34,53,24,15],[60,22,58,44,34,31,15,59],[31,8,35],[21,8,39,54,60]]}]}
  """
const uncharted_save = """
  \{"site":\{"uncharted":7},"attempts":[\{"site":\{"uncharted":7},"stars":0,"played":
  [[52,51,25,61],[46,25,51,26,66,24,54],[24,26,32,65,47,41],[24,3,9,68,29,41,25,16],[63,24,13]]}]}
  """

test "attempts that the first version saved at generated lakes still load whole" {
  tab = open_game()
  reload_with(tab, daily_save)
  expect title(tab) == "The lake of 2027-01-09" and tab.is_visible("Survey complete")
  expect log(tab) == ["ZOO +18", "DESIGN +36", "THOUSAND +48", "AIM +18", "PIVOT +30"]
  reload_with(tab, uncharted_save)
  expect title(tab) == "Uncharted lake 7" and tab.is_visible("Survey complete")
  expect log(tab) == ["FELT +24", "BLENDER +42", "ENZYME +36", "ENTIRELY +48", "FEW +18"]
}

test "an uncharted lake can be taken up again after a look at another lake" {
  tab = open_game()
  reload_with(tab, uncharted_save)
  visit_lake(tab, "Kivu Lacus")
  visit_lake(tab, "Uncharted lake 7")
  expect title(tab) == "Uncharted lake 7" and log(tab).size == 5
}

test "a save from before dams opens with its words and both dams" {
  tab = open_game()
  save = """
    \{"site":\{"charted":0},"attempts":[\{"site":\{"charted":0},
    "played":[[38,41,40,30,31],[23,24,21,32]],"stars":0}]}
    """
  reload_with(tab, save)
  expect log(tab) == ["SHORE +20", "WING +16"] and dams_left(tab) == "2 left"
  play(tab, "piano aid")
  expect tab.is_visible("You took every sample in 4 words. That's par.")
}

test "a save from before dams could be taken down opens as it was" {
  tab = open_game()
  save = """
    \{"site":\{"charted":0},"attempts":[\{"site":\{"charted":0},
    "played":[[38,41,40,30,31]],"dams":[\{"step":1,"patch":21}],"stars":0}]}
    """
  reload_with(tab, save)
  expect log(tab) == ["SHORE +20", "Dam on N"] and dams_left(tab) == "1 left"
  expect outlooks(tab)[1..] == ["Reached in 3 · under in 6", "Reached in 6 · under in 10"]
}
