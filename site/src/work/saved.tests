import test_tabs { open_tab }
import ../helpers/page { enter, gini, poor, straighten }
import ../helpers/quintiles { assumed }

with test_tabs

test "another tab's change shows here, and ends a drag that's under way" {
  (first, second) = (open_tab("/"), open_tab("/"))
  enter(first, "Title", "Ours")
  straighten(first)
  second.click("Highest Gini")
  first.pointer_up()
  expect gini(first)[0] == "0.4170" and first.is_disabled("Undo")
  expect gini(second)[0] == "0.4170" and second.value("Title") == "Ours"
}

test "the page works if what's saved is damaged, and if nothing can be saved" {
  tab = open_tab("/")
  tab.store(:local, "sheet", `{"rows": 7}`)
  tab.store(:unsent, "sheet", `{"rows": 7}`)
  tab.reload()
  tab.set_storage_full(true)
  tab.click("Lowest Gini")
  expect gini(tab)[0] == "0.3821"
}

// A test can't kill its browser, so this looks in the one area that outlasts that.
test "the sheet is saved where a crash can't undo it" {
  tab = open_tab("/")
  enter(tab, "Title", "Mine")
  expect tab.stored(:unsent, "sheet") is some(text) and text.contains("Mine")
}

test "a sheet that an earlier release saved is opened, and can be changed" {
  tab = open_tab("/")
  tab.store(:local, "sheet", `{"title": "Old", "total": "2", "rows": [{"from": "0"}]}`)
  tab.reload()
  enter(tab, "Households, band 1", "2")
  tab.reload()
  expect tab.value("Title") == "Old" and tab.value("Households, band 1") == "2"
}

test "every kind of shape and cut-off is opened and saved under the name that it has always had" {
  rows = [
    `"income":"100","is_average":true,"shape":"split","cut_off":"most_unequal"`,
    `"income":"400","is_average":true,"shape":"even","cut_off":{"moved":50000}`,
    `"income":"900","is_average":true,"shape":{"pulled":{"along":3000,"depth":10000}},"cut_off":"start"`,
    `"income":"20000","is_average":false,"shape":"smooth","cut_off":"start"`,
  ].map(rest => `{"from":"","under":"","households":"10",` + rest + `}`)
  text = `{"title":"Old","currency":"FJ$","total":"40","poverty_line":"600","rows":[`
    + rows.join(",")
    + `]}`

  tab = open_tab("/")
  tab.store(:unsent, "sheet", text)
  tab.reload()
  expect gini(tab) == ["0.4956", "0.4559", "0.5432"] and poor(tab) == ["23", "14", "27"]
  expect assumed(tab) == ["166.67", "500", "1,341.64"]
  enter(tab, "Title", "New")
  expect tab.stored(:unsent, "sheet") == text.replace("Old", "New")
}
