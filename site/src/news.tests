import test_tabs { BrowserTab, css }
import ./pages { open_from_catalog, open_with_note }

with test_tabs

fn news(tab: BrowserTab) -> Text { tab.texts(css(".news")).join("") }

test "the line beside Undo says what was done, and what that did to the count" {
  tab = open_with_note("Left femur, head")
  tab.click("Confirm")
  expect news(tab) == "A2 is confirmed. The count rose to 2 animals."
  tab.click("Undo")
  expect news(tab) == "Undone. The count fell to 1 animal."
  tab.click("Redo")
  expect news(tab) == "Redone. The count rose to 2 animals."
  open_from_catalog(tab, "A2")
  for button in ["Edit entry", "Remove"] { tab.click(button) }
  expect news(tab) == "A2 is removed. The count fell to 1 animal."
}
