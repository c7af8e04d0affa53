import test_tabs { css }
import ./driving { open_fresh, press_each }

with test_tabs

test "the crib and the other leaves can be reached without leaving the line" {
  tab = open_fresh()
  tab.press("?")
  expect tab.texts(css(".examples dd"))[2..4]
    == ["Side seam, left: let out ¼.", "Trouser hem, both sides: take up 1½ each."]
  expect tab.count(css(".codes li")) == 24
  expect tab.texts(css(".girth-codes code"))[1..] == ["cs", "cw", "sl", "ww", "tw", "se", "kn"]
  press_each(tab, "?,,<")
  expect tab.is_visible("Plate II. The Waistcoat") and tab.is_focused("Alteration")
}
