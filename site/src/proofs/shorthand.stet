// Lemmas for the proof that the shorthand reads back.
part of shorthand

proof fn only_its_code_fits(text: [u8], seam: Seam) {
  require text.starts_with(seam.code.bytes + " ")
  claim every name in whole_names { not text.starts_with(name.0) }
  claim every name in codes {
    if text.starts_with(name.0) { name.0 == seam.code and name.1 == seam }
  }

  claim any name in codes { text.starts_with(name.0) }

  prove every other: Seam {
    other.code.size == 2 and (other == seam or other.code != seam.code)
  }

  prove every name in whole_names { name.0.size > 2 and name.0[2] != ' ' }

  prove codes[Int(seam)].0 == seam.code
}

proof fn phrase_is_plain(move: Move) {
  spec phrase = spelled_move(move)
  claim phrase.size > 3 and phrase[2] == ' ' and phrase[0] is 'a'..='z'
  claim not phrase.has(',') and every byte in phrase { byte is not 'A'..='Z' }
  claim phrase.trim() == phrase and (" ".bytes + phrase).trim() == phrase

  prove move.seam.code.size == 2
    and move.seam.code[0] is 'a'..='z'
    and move.seam.code[1] is 'a'..='z'
}

proof fn joined_phrases_spell(phrases: [Text], listed: [Move]) {
  require phrases.size == listed.size
    and every i, move in listed { phrases[i] == spelled_move(move) }

  spec line = phrases.join(", ")
  claim every byte in line { byte is not 'A'..='Z' }
  claim line.lower_ascii() == line
  claim if not listed.is_empty() {
    spells(line, listed) and line.size > 3 and line[2] == ' ' and line[0] is 'a'..='z'
  }

  last = listed.last() else return
  phrase_is_plain(last)
  count = listed.size - 1
  if count == 0 { return }

  joined_phrases_spell(phrases[..count], listed[..count])
  (before, after) = (phrases[..count].join(", "), " ".bytes + spelled_move(last))
  parts_join(before, ',', after)
}
