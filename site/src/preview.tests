import ./helpers { named_moves }
import ./inches
import ./seams { Seam, Side }

test "a line's read-back gives what each overdrawn seam lacks" (generated: List<Move>) {
  listed = named_moves(generated)
  preview = of(Ledger(), shorthand.spell(:alteration(listed))) else return
  lacking = Seam.all.filter_map(seam => {
    asked = Side.all.map(side => moves.used_at(listed, Place { seam, side }))
    over = max(asked[0], asked[1]) - seam.usual
    if over > 0 { some("{inches.show(over)} short") } else { none }
  })

  said = preview.detail.split_text(" · ").list().filter(part => part.ends_with(" short"))
  expect said.size == lacking.size and preview.is_short == not lacking.is_empty()
  for i, figure in lacking { expect " {said[i]}".ends_with(" {figure}") }
}
