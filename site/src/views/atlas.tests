import test_tabs { css, open_blank_tab }
import ../player {
  dams_left, draft, first_choosable, log, open_game, press_dam, rack, title, type_keys, visit_lake,
}
import ../stored { reload_with, store }

with test_tabs

test "typing in the dialog doesn't spell, and Escape closes only the dialog" {
  tab = open_game()
  type_keys(tab, "he")
  tab.click("Lakes")
  type_keys(tab, "n")
  tab.press("escape")
  expect draft(tab) == "HE" and not tab.is_visible("Choose a lake")
}

test "everyone gets the same daily lake, and uncharted lakes differ" {
  set_time_limit(120s)
  (tab, stranger) = (open_game(), open_game(browser: "another"))
  visit_lake(tab, "Today's lake")
  visit_lake(stranger, "Today's lake")
  expect title(tab).starts_with("The lake of 20") and rack(tab) == rack(stranger)
  visit_lake(tab, "Uncharted lake")
  (first_title, first_rack) = (title(tab), rack(tab))
  tab.reload()
  expect title(tab) == first_title and rack(tab) == first_rack
  visit_lake(tab, "Uncharted lake")
  expect title(tab) != first_title and rack(tab) != first_rack
}

test "a daily or uncharted lake with only a dam is listed under Lakes" {
  set_time_limit(120s)
  tab = open_game()
  reload_with(tab, `{"site":` + each(`{"uncharted":7}`, `{"daily":"2027-01-09"}`) + "}")
  name = title(tab)
  press_dam(tab)
  tab.click(first_choosable())
  tab.click("Build")
  visit_lake(tab, "Kivu Lacus")
  visit_lake(tab, name)
  expect log(tab).size == 1 and dams_left(tab) == "1 left"
}

// The page's clock starts on 2027-03-01.
const sites_of_every_kind = [
  `{"charted":2}`,
  `{"daily":"2027-03-01"}`,
  `{"daily":"2027-02-28"}`,
  `{"daily":"2027-03-02"}`,
  `{"uncharted":7}`,
  `{"uncharted":8}`,
]

test "every lake that's saved has one button, with its stars, that leads back to it" {
  set_time_limit(120s)
  attempts = sites_of_every_kind.map(site => `{"stars":1,"site":` + site + "}")
  tab = open_game()
  store(tab, `{"attempts":[` + attempts.join(",") + "]}")
  tab.click("Lakes")
  names = tab.texts(css(".place:has(.earned) strong"))
  tab.click("Close")
  titles = names.map(name => {
    visit_lake(tab, name)
    title(tab)
  })

  expect titles.sorted() == [
    "Neagh Lacus",
    "The lake of 2027-02-28",
    "The lake of 2027-03-01",
    "The lake of 2027-03-02",
    "Uncharted lake 7",
    "Uncharted lake 8",
  ]
}

fn daily_title_in(time_zone: Str) -> Text {
  tab = open_blank_tab(browser: time_zone)
  tab.set_time_zone(time_zone)
  tab.set_frame_rate(4)
  tab.visit("/")
  visit_lake(tab, "Today's lake")
  title(tab)
}

// These two places are 25 hours apart, so their dates always differ.
test "the daily lake goes by the player's own date" {
  expect daily_title_in("Pacific/Kiritimati") > daily_title_in("Pacific/Pago_Pago")
}
