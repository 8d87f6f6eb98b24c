import test_tabs { open_tab }
import ./pages { headline, marked_portions, on_bench, open_with }
import ./rules/catalog { Entry }

with test_tabs

const three_heads = ["A", "B", "C"].map(number => Entry { number, note: "Femur, head", width: 210 })

test "fragments can be identified by keys alone" {
  tab = open_with(three_heads)
  for key in ["l", "2"] { tab.press(key) }
  expect marked_portions(tab) == ["head", "fourth trochanter"]
  for key in ["c", "a", "l", "c"] { tab.press(key) }
  expect headline(tab) == "At least 2 animals" and tab.is_visible("Nothing is waiting.")
}

test "a key that's held confirms one entry" {
  tab = open_with(three_heads)
  tab.key_down("c")
  tab.key_repeat("c")
  tab.key_up("c")
  expect on_bench(tab) == "B"
}

test "keys don't decide an entry that's out of sight" {
  tab = open_with(three_heads)
  tab.click(each("Skeletons", "How it counts"))
  tab.press("c")
  expect headline(tab) == "No animals yet"
}

test "undo brings each entry back as it was filled in, and redo confirms it again" {
  tab = open_with(three_heads)
  expect tab.is_disabled("Undo")
  for key in ["l", "c", "l", "2", "c"] { tab.press(key) }
  tab.click("Undo")
  expect tab.is_visible("Undone. The count fell to 1 animal.")
  expect on_bench(tab) == "B" and marked_portions(tab) == ["head", "fourth trochanter"]
  tab.click("Undo")
  expect on_bench(tab) == "A" and headline(tab) == "No animals yet"
  for button in ["Redo", "Redo", "Undo"] { tab.click(button) }
  expect on_bench(tab) == "B" and headline(tab) == "At least 1 animal"
  tab.click("Redo")
  expect on_bench(tab) == "C" and headline(tab) == "At least 2 animals" and tab.is_disabled("Redo")
}

test "two tabs share the work, and neither can undo the other's" {
  first = open_with(three_heads)
  second = open_tab("/")
  for key in ["l", "c"] { first.press(key) }
  expect on_bench(second) == "B" and first.is_enabled("Undo")
  for key in ["l", "c"] { second.press(key) }
  expect headline(first) == "At least 2 animals" and first.is_disabled("Undo")
}

test "holding Enter on the button confirms one entry" {
  tab = open_with(three_heads)
  tab.focus("Confirm")
  tab.key_down("enter")
  tab.key_repeat("enter")
  tab.key_up("enter")
  expect on_bench(tab) == "B"
}

test "typing in the list of bones or in the menu doesn't skip an entry" {
  tab = open_with(three_heads)
  tab.press_in("Bone", "s")
  expect on_bench(tab) == "A"
  tab.click("Quarry")
  tab.press("s")
  expect on_bench(tab) == "A"
}
