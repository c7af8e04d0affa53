// Books that earlier versions of the page saved.
import test_tabs { css }
import ./driving { entries, girths, open_fresh, press_each, turn_to }

with test_tabs

// This is as the page saved it before it knew girth calls.
const older_book = """
  \{"jobs":[\{"id":1,"customer":"Mr. Quill","cloth":"","ledger":\{
  "cut":[[\{"seam":"hindarm","side":"left"},8]],"past":[],"current":\{"entries":[
  \{"called":"ha l o 1/4","now":\{"alteration":[\{"seam":"hindarm","sides":"left","amount":4}]},
  "earlier":["struck"]},
  \{"called":"waist in 1","now":\{"unread":"waist in 1"},"earlier":["struck"]}
  ]}}}],"next_id":2}
  """

test "an older book opens as it was, and its unread girth waits to be entered again" {
  tab = open_fresh()
  tab.store(:unsent, "book", older_book)
  tab.reload()
  expect entries(tab) == ["Hindarm, left: let out ¼", "waist in 1"]
  expect girths(tab) == ["Sleeve, left +¼"] and tab.is_visible("1 to settle")
  tab.press("/")
  tab.press("enter")
  expect girths(tab) == ["Waist −1", "Sleeve, left +¼"]
}

test "an older book's unread waist has the plate of its first words, and a correction's has none" {
  (words, why) = each(("waist in", "Trouser waist, but"), ("waist out", "Coat waist, but"))
  saved = `"called":"waist in","plate":"trousers","now":{"unread":"WORDS"}`.replace("WORDS", words)
  tab = open_fresh()
  unread = `"called":"waist in 1","now":{"unread":"waist in 1"}`
  tab.store(:unsent, "book", older_book.replace(unread, saved))
  tab.reload()
  press_each(tab, "|\\")
  expect tab.has_text(css(".settling p"), why)
}

test "an entry that never says waist is saved in no more room than it was in an older book" {
  tab = open_fresh()
  tab.store(:unsent, "book", older_book)
  tab.reload()
  tab.press("up")
  tab.press("|")
  expect tab.stored(:unsent, "book")?.contains(`"amount":4}]}]},{"called":"waist in 1"`) == true
}

// An entry whose corrections said "waist" on the waistcoat's plate and then on the coat's.
const corrected_waist = """
  "called":"hm","now":\{"unread":"waist in"},"earlier":["struck",\{"unread":"hm"},
  \{"unread":"waist out"},"struck"],"later_plates":["waistcoat",null,"coat"]
  """

test "a saved correction's garment is read from the name that it was saved under" {
  tab = open_fresh()
  unread = `"called":"waist in 1","now":{"unread":"waist in 1"},"earlier":["struck"]`
  tab.store(:unsent, "book", older_book.replace(unread, corrected_waist))
  tab.reload()
  turn_to(tab, "Trousers")
  expect tab.has_text(css(".settling p"), "Coat waist, but")
  press_each(tab, "\\\\")
  expect tab.has_text(css(".settling p"), "Waistcoat waist, but")
}
