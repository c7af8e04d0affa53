import test_tabs { BrowserTab, css }
import ./driving { call, entries, open_fresh }
import ./helpers { named_moves }
import ./inches
import ./seams { Seam, Side }

test "a line's read-back gives what each overdrawn seam lacks" (generated: List<Move>) {
  listed = named_moves(generated)
  preview = of(Ledger(), shorthand.spell(:alteration(listed))) else return
  lacking = Seam.all.filter_map(seam => {
    asked = Side.all.map(side => moves.used_at(listed, Place { seam, side }))
    over = max(asked[0], asked[1]) - seam.usual
    if over > 0 { some("{inches.show(over)} short") } else { none }
  })

  said = preview.detail.split_text(" · ").list().filter(part => part.ends_with(" short"))
  expect said.size == lacking.size and preview.is_short == not lacking.is_empty()
  for i, figure in lacking { expect " {said[i]}".ends_with(" {figure}") }
}

fn preview_of(tab: BrowserTab, typed: Str) -> Text {
  tab.type("Alteration", typed)
  tab.texts(css(".preview > *")).join(" | ")
}

test "the line is read back as it's typed" with test_tabs {
  tab = open_fresh()
  call(tab, ["ssloq"])
  expect preview_of(tab, "h") == "Which seam? | ha hindarm · hp hip"
  expect preview_of(tab, "ssl")
    == "Side seam, left | Has ½ spare · Next: o to let out, or i to take in"
  expect preview_of(tab, "ssoe")
    == "Side seam, both sides: let out ⅛ each | Leaves ⅜ spare on the left, ⅝ on the right · Waist +¼"
  expect preview_of(tab, "sslo5e") == "Side seam, left: let out ⅝ | ⅛ short · Waist +⅝"
  expect preview_of(tab, "note pad the chest")
    == "A note for the bench | It goes on the sheet as it’s typed."
  expect preview_of(tab, "zz") == "No seam could be made out. | Enter keeps it word for word."
}

test "a correction isn't counted on top of the entry that it replaces" with test_tabs {
  tab = open_fresh()
  call(tab, ["ssloh"])
  tab.press("/")
  expect preview_of(tab, "sslo5e") == "Side seam, left: let out ⅝ | Leaves ⅛ spare · Waist +⅝"
}

test "an early entry's correction is read back as short, even if a later one will be flagged"
    with test_tabs {
  tab = open_fresh()
  call(tab, ["ss o 1/4", "ss o 1/2"])
  tab.press("up")
  tab.press("/")
  expect preview_of(tab, "ss").ends_with("| Has ¼ spare · Next: o to let out, or i to take in")
  expect preview_of(tab, "ss o 1/2").ends_with("| ¼ short · Waist +1")
  tab.press("enter")
  expect tab.texts(css(".entry.short :is(.balloon, .flag)")) == ["2", "¼ short"]
}

test "a girth is read back with the seams that it would take, which light up" with test_tabs {
  tab = open_fresh()
  expect preview_of(tab, "chest") == "Chest | All round · Next: o to let out, or i to take in"
  expect preview_of(tab, "seat s") == "Which seam? | st seat seam"
  expect preview_of(tab, "seat out 2 1/2")
    == "Seat: let out 2½ all round | ⅛ short · ¾ seat seam + ½ hip, each side · Seat +2½"
  expect preview_of(tab, "sl l o 5/8")
    == "Sleeve, left: let out ⅝ all round | ½ hindarm + ⅛ forearm · There’s cloth for it · Sleeve, left +⅝"
  expect tab.count(css(".half-left .seam-forearm .named")) > 0
  expect tab.count(css(".half-right .named")) == 0
}

test "a girth's correction is read back with the seams that Enter would leave it" with test_tabs {
  tab = open_fresh()
  call(tab, ["ua o 1/2", "chest o 1/2"])
  tab.press("up")
  tab.press("|")
  tab.press("down")
  tab.press("/")
  expect preview_of(tab, "chest o 1/2").contains("| ¼ blades, each side · Leaves ⅛ spare")
  expect preview_of(tab, "chest o 1 3/4").contains("| ½ underarm + ⅜ blades, each side ·")
}

test "a girth's seams aren't cut off in a narrow read-back" with test_tabs {
  set_time_limit(120s)
  tab = open_fresh()
  tab.resize(390, 800)
  tab.type("Alteration", "waistcoat waist out 2 1/2")
  expect tab.has_text(css(".preview span"), "¼ waistcoat front")
  expect not tab.overflows_horizontally(css(".preview span"))
}

test "a correction is read back with its mirror as Enter would leave it" with test_tabs {
  tab = open_fresh()
  call(tab, ["ss l o 1/2"])
  tab.press("=")
  tab.press("up")
  tab.press("/")
  expect preview_of(tab, "ss o 1/2").ends_with("| Leaves ¼ spare · Waist +1")
  expect preview_of(tab, "ss r o 1/2").ends_with("| Leaves ¼ spare · Waist +½")
  expect preview_of(tab, "coat waist o 1").contains("| ½ side seam, each side · Leaves ¼ spare")
  tab.press("escape")
  expect entries(tab) == ["Side seam, left: let out ½", "Side seam, right: let out ½"]
}
