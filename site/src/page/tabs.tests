// The page is open in more than one tab.
import test_tabs { BrowserTab, css, role, wait }
import ../commands
import ./visitor {
  first_visit, hurry_to, kept_bytes, names, names_on_shelf, not_kept, put_on_table, start_another,
  weights,
}

with test_tabs

const in_another_tab = "Your bottles are open in another tab"

fn take_back(tab: BrowserTab) {
  tab.click("Use them here")
  wait(600ms)
}

test "the tab that opened last has the bottles, until another takes them back" {
  set_time_limit(600s)
  first = first_visit()
  wait(10s)
  expect not first.is_visible(in_another_tab)
  second = first_visit()
  expect second.is_visible("Evening 4") and second.is_visible("Light")
  expect first.texts(role(:alert)) == [in_another_tab] and second.count(role(:alert)) == 0
  expect first.texts(css("button")) == ["Use them here"]

  burned = weights(first)[1]
  hurry_to(second, 6)
  wait(20s)
  before = first.screen()
  for command in commands.all { first.press(command.keys) }
  wait(6s)
  expect first.screen() == before and weights(first)[1] == burned

  take_back(first)
  expect first.is_visible("Evening 6") and first.is_visible("Light") and weights(first)[4] == 1440
  expect second.texts(role(:alert)) == [in_another_tab] and first.count(role(:alert)) == 0
  start_another(first)
  take_back(second)
  expect second.is_visible("Evening 1") and names_on_shelf(second) == names([2, 1])
}

test "a tab that has lost the bottles writes nothing, though it was hidden or couldn't store before" {
  set_time_limit(600s)
  first = first_visit()
  wait(3s)
  first.set_storage_full(true)
  hurry_to(first, 5)
  first.hide()
  wait(6s)
  second = first_visit()
  second.close()
  first.set_storage_full(false)
  kept = kept_bytes(first, 1)
  wait(12s)
  first.show()
  wait(12s)
  expect kept_bytes(first, 1) == kept and first.texts(role(:alert)) == [not_kept, in_another_tab]

  take_back(first)
  first.click("Leave it")
  wait(600ms)
  expect first.is_visible("Evening 4") and first.count(role(:alert)) == 0
}

test "a question is withdrawn when another tab takes the bottles" {
  set_time_limit(300s)
  first = first_visit()
  start_another(first)
  first.click("Shelf")
  first.click("Throw away")
  expect first.count(css("dialog")) == 2
  _ = first_visit()
  expect first.count(css("dialog")) == 0
  take_back(first)
  expect first.count(css("dialog")) == 0 and names_on_shelf(first) == names([2, 1])
}

// Orders wait while the GPU is lost, so these are all carried out as it comes back.
test "of three tabs that act at once, one gets the bottles, and none is lost" {
  set_time_limit(600s)
  all = [first_visit(), first_visit(), first_visit()]
  for tab in all { tab.lose_gpu(missing_for: 1s) }
  for k, label in ["Use them here", "Use them here", "New bottle"] { all[k].click(label) }
  expect not all[2].is_visible(in_another_tab) and all[2].is_visible("Evening 4")
  wait(8s)
  [owner] = all.filter(it => not it.is_visible(in_another_tab)) else panic("just one has them")
  expect owner != all[2]

  // The third may or may not have had the time to start its bottle.
  listed = names_on_shelf(owner)
  expect listed == names([1]) or listed == names([2, 1])
  start_another(owner)
  put_on_table(owner, 1)
  expect owner.is_visible("Evening 4")
    and names_on_shelf(owner) == names([listed.size + 1]) + listed
}
