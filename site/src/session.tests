// Whole sessions in two tabs, against a plain model of one seam that shares no code with the page.
import random
import test_tabs { BrowserTab, css, open_tab, role }
import ./driving { call, entries, open_fresh, turn_to }

with test_tabs

// Amounts are in quarters of an inch, and the side seam is cut with three on each side.
const as_cut = 3

table Line  | typed: Str | listed: Str                             | left: Int | right: Int {
  left_out  | "ssloh"    | "Side seam, left: let out ½"            | 2         | 0
  right_out | "ssroh"    | "Side seam, right: let out ½"           | 0         | 2
  both_out  | "ssoq"     | "Side seam, both sides: let out ¼ each" | 1         | 1
  both_in   | "ssiq"     | "Side seam, both sides: take in ¼ each" | -1        | -1
  mumble    | "hm"       | "hm"                                    | 0         | 0
  note      | "note hm"  | "Note: hm"                              | 0         | 0
}

type Deed = enter(Line) | correct(Line) | mirror | undo | strike | finish | reopen | reload

// `entry` picks the one to select first, counting around the list.
data Step { deed: Deed, entry: Int, in_other_tab: Bool }

// The last of `history` stands, and none is struck out.
data Slip { first_words: Text, history: List<Line?>, mirrors: Int? = none }

fn Slip.now(self) -> Line? { @history.last() else none }

data Model { sewn: List<List<Slip>> = [], slips: List<Slip> = [] }

fn used(slips: [Slip]) -> (Int, Int) {
  (slips.sum(slip => slip.now()?.left else 0), slips.sum(slip => slip.now()?.right else 0))
}

fn Model.spare(self) -> List<Int> {
  (left, right) = used(@sewn.flatten() + @slips)
  [as_cut - left, as_cut - right]
}

fn Model.is_short(self) -> Bool { @spare().any(quarters => quarters < 0) }

fn Model.revise(edit self, at: Int, line: Line?) {
  if @slips[at].now() != line { @slips[at].history.push(line) }
}

fn Model.mirror(edit self, at: Int) {
  (first_words, line) = match @slips[at].now() {
    some(:left_out) => ("ss r o 1/2", Line.right_out)
    some(:right_out) => ("ss l o 1/2", Line.left_out)
    else => return
  }

  for other, slip in @slips {
    is_paired = slip.mirrors == at or @slips[at].mirrors == other
    (left, right) = used([slip])
    on_other_side = if line == :left_out { left } else { right }
    if is_paired and on_other_side != 0 { return }
  }

  @slips.push(Slip { first_words, history: [line], mirrors: at })
}

// Each line has one call at most, so a mirror matches if it's the opposite of what its entry was.
fn Model.correct(edit self, at: Int, line: Line) {
  matching = opposite(@slips[at].now())
  @revise(at, line)
  if matching is none or line is :mumble | :note { return }
  for other in 0..@slips.size {
    if @slips[other].mirrors == at and @slips[other].now() == matching {
      @revise(other, opposite(line))
    }
  }
}

table opposite(line: Line?) -> Line? {
  some(:left_out)  => :right_out
  some(:right_out) => :left_out
  else             => none
}

fn Model.reopen(edit self) {
  var joined = @sewn.remove(@sewn.size - 1), new_places = List<Int>()
  for slip in @slips {
    new_places.push(joined.size)
    joined.push(Slip { ..slip, mirrors: slip.mirrors.map(at => new_places[at]) })
  }

  @slips = joined
}

fn printed(quarters: Int) -> Text {
  if quarters < 0 { return "−{printed(-quarters)}" }
  fraction = ["", "¼", "½", "¾"][quarters % 4]
  if quarters is 1..=3 { fraction } else { "{quarters / 4}{fraction}" }
}

fn expect_shown(tab: BrowserTab, model: Model) {
  expect entries(tab) == model.slips.map(slip => Text(slip.now()?.listed else slip.first_words))
  expect tab.texts(css(".label-side_seam .spare")) == model.spare().map(printed)
  (left, right) = used(model.slips)
  sign = if left + right > 0 { "+" } else { "" }
  waist = if left + right == 0 { "as it is" } else { "{sign}{printed(left + right)}" }
  expect tab.texts(css(".girths li"))[1] == "Waist {waist}"
}

fn act_on_entry(tab: BrowserTab, edit model: Model, deed: Deed, at: Int) {
  tab.click(css(".entry:nth-child({at + 1}) > button"))
  match deed {
    :correct(line) => {
      tab.press("/")
      call(tab, [line.typed])
      model.correct(at, line)
    }
    :mirror => {
      tab.press("=")
      model.mirror(at)
    }
    :undo => {
      tab.press("\\")
      _ = model.slips[at].history.pop()
    }
    else => {
      tab.press("|")
      model.revise(at, none)
    }
  }
}

fn finish(tab: BrowserTab, edit model: Model) {
  tab.click("Finish fitting")
  if model.is_short() or model.slips.any(slip => slip.now() == :mumble) {
    expect not tab.is_visible(role(:button, "Finish"))
    return
  }

  tab.click("Finish")
  turn_to(tab, "Coat")
  tab.press("]")
  model.sewn.push(replace(edit model.slips, []))
}

fn act(tab: BrowserTab, edit model: Model, step: Step) {
  match step.deed {
    :enter(line) => {
      call(tab, [line.typed])
      model.slips.push(Slip { first_words: line.typed, history: [line] })
    }
    :reload => tab.reload()
    :reopen if model.slips.all(slip => slip.now() is none) and not model.sewn.is_empty() => {
      tab.click("Reopen fitting {model.sewn.size}")
      model.reopen()
    }
    :reopen => expect not tab.is_visible("Reopen fitting {model.sewn.size}")
    _ if model.slips.is_empty() => {}
    :finish => finish(tab, edit model)
    else => act_on_entry(tab, edit model, step.deed, step.entry % model.slips.size)
  }
}

// Each session opens by being refused, finishing, and reopening with and without a struck-out line,
// which chance would seldom reach. For the same reason, it ends by correcting a mirrored entry.
fn session(seed: u64) -> List<Step> {
  var dice = random.new(seed)
  var deeds: List<Deed> = [
    :enter(:mumble), :finish, :correct(:left_out), :finish, :reopen, :mirror, :finish,
    :enter(:right_out), :strike, :reopen, :finish, :enter(:both_out),
  ]
  for _ in 0..45 {
    line = Line.all[dice.below(Line.all.size)]
    choices: List<Deed> = [
      :enter(line),
      :enter(line),
      :correct(line),
      :mirror,
      :undo,
      :strike,
      :finish,
      :reopen,
      :reload,
    ]
    deeds.push(choices[dice.below(choices.size)])
  }

  steps = deeds.map(deed => Step { deed, entry: dice.below(60), in_other_tab: dice.below(2) == 0 })
  ending: List<Deed> = [
    :correct(:left_out), :mirror, :correct(:right_out), :reload, :correct(:both_out), :undo,
  ]
  steps + ending.map(deed => Step { deed, entry: 0, in_other_tab: dice.below(2) == 0 })
}

test "both tabs show what the model has after each step, and so does each recalled fitting" {
  set_time_limit(120s)
  steps = session(each(1, 2, 3, 4))
  (tab, other) = (open_fresh(), open_tab("/"))
  var model = Model {}
  for step in steps {
    act(if step.in_other_tab { other } else { tab }, edit model, step)
    for shown in [tab, other] {
      expect_shown(shown, model)
      expect (shown.count(css(".too-little")) > 0) == model.is_short()
    }
  }

  expect not model.sewn.is_empty()
  while model.sewn.pop() is some(slips) {
    model.slips = slips
    tab.press("[")
    expect_shown(tab, model)
  }
}
