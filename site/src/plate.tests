import test_tabs { BrowserTab, css, open_tab }
import ./driving { call, open_fresh, turn_to }

with test_tabs

fn middle_x(tab: BrowserTab, selector: Str) -> F64 {
  points = tab.attribute(css(selector), "points") else panic("it has points")
  points.split(' ').list()[8].cut(',').0.to_float() else panic("it's a number")
}

test "each seam shows the spare cloth left on its own side" {
  tab = open_fresh()
  call(tab, ["ss l o 1/4", "ss r i 1/8", "cb o 5/8"])
  expect tab.texts(css(".label-side_seam .spare")) == ["½", "⅞"]
  expect tab.texts(css(".seam-label.short .spare")) == ["−⅛", "−⅛"]
}

test "the chalk line is outside the piece for letting out, inside for taking in, and left is left" {
  tab = open_fresh()
  call(tab, ["ss l o 1/2", "ss r i 1/2"])
  sewn_at = middle_x(tab, ".half-right .seam-side_seam .inlay")
  expect tab.attribute(css(".half-left .pieces"), "transform") == "scale(-1 1)"
  expect middle_x(tab, ".half-left .chalk") > sewn_at + 9.0
  expect 0.0 < middle_x(tab, ".half-right .chalk") < sewn_at - 9.0
}

test "the plate turns to the garment that was called" {
  tab = open_fresh()
  call(tab, ["tb o 1/4"])
  expect tab.texts(css("figcaption b")) == ["Plate III. The Trousers"]
}

test "an entry is a numbered callout on each side that it moves, and a click on one selects it" {
  tab = open_fresh()
  call(tab, ["tboq", "hm", "ss l o 1", "sh i e"])
  expect tab.texts(css(".half-left .callout text")) == ["4", "−⅛", "3", "+1"]
  expect tab.texts(css(".half-right .callout text")) == ["4", "−⅛"]
  expect tab.texts(css(".callout.short .numeral")) == ["3"]
  expect tab.texts(css(".unplaced > span")) == ["2 hm"]
  expect tab.attribute(css(".callout.short .tip"), "cx")?.starts_with("-") == true
  tab.click(css(".callout.short .numeral"))
  expect tab.texts(css(".entry.selected .balloon")) == ["3"]
}

test "the girths under a plate count both sides of the body, and each leg by itself" {
  tab = open_fresh()
  call(tab, ["ssoq", "tb o 1/4", "ts l o 1/8", "il i 1/4", "ol r i 1/8"])
  expect tab.texts(css(".girths li"))
    == ["Waist +⅝", "Seat as it is", "Knee, left −¼", "Knee, right −⅜"]
}

test "the band along a seam is as wide as the cloth that the earlier fittings left in it" {
  // The sample's side seam was cut with 3/4, and has been let out by 3/8.
  tab = open_tab("/")
  edge = patterns.curves_of(:side_seam)[0]
  expect tab.attribute(css(".half-left .seam-side_seam .inlay"), "points") == edge.band(0.0, 7.2)
}

const five_notes: List<Text> = [
  "lower the collar at the back",
  "pad the left shoulder a little more",
  "move the top button down",
  "shrink the fullness out of the forepart",
  "ticket pocket on the right",
]

test "five notes under a plate are each whole, on a desk, a phone and paper" {
  set_time_limit(120s)
  (width, is_printing) = each((1280, false), (390, false), (720, true))
  tab = open_fresh()
  call(tab, ["ssoq"])
  for words in five_notes { call(tab, ["note {words}"]) }
  tab.resize(width, 800)
  if is_printing { turn_to(tab, "Bench sheet") }
  tab.set_printing(is_printing)
  expect not tab.overflows_horizontally(css(".unplaced"))
  for i, words in five_notes {
    footnote = css(".unplaced > span:nth-child({i + 1})")
    expect tab.texts(footnote) == ["{i + 2} {words}"] and not tab.overflows_horizontally(footnote)
  }
}

test "a note that's too long for the plate has only its number there" {
  tab = open_fresh()
  call(tab, ["note {"x".repeat(150)}", "y".repeat(151)])
  expect tab.texts(css(".unplaced > span")) == ["1 {"x".repeat(150)}", "2"]
}
