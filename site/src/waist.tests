// Which garment "waist" alone goes to, when lines are left unread.
import test_tabs { css }
import ./driving { call_by_keys, open_fresh, rows, turn_to }

with test_tabs

test "a remark that lands unread doesn't turn the page for the waist that follows" {
  tab = open_fresh()
  turn_to(tab, "Waistcoat")
  call_by_keys(tab, "the chest is tight")
  expect tab.texts(css(".entry.unread q")) == ["the chest is tight"]
  expect tab.is_visible("Plate II. The Waistcoat")
  call_by_keys(tab, "waist out 1/2")
  expect rows(tab, 2)[1..] == ["Waistcoat side, both sides: let out ¼ each"]
  expect tab.texts(css(".label-waistcoat_side .spare")) == ["⅜", "⅜"]
}
