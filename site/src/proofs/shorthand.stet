// Lemmas for the proof that the shorthand reads back.
part of shorthand

proof fn only_its_name_fits(text: [u8], call: Call) {
  require text == spelled_call(call)

  spec name = name_in(call)
  claim not text.starts_with("the")
  claim every whole in whole_names {
    if text.starts_with(whole.0) { whole.0 == spelled_name(name) and whole.1 == name }
  }

  claim if name is :girth(_) {
    any whole in whole_names { text.starts_with(whole.0) }
  } else {
    every whole in whole_names { not text.starts_with(whole.0) }
      and any code in codes { text.starts_with(code.0) }
      and every code in codes {
        if text.starts_with(code.0) { code.0 == spelled_name(name) and code.1 == name }
      }
  }

  match name {
    :seam(seam) => only_its_code_fits(text, seam)
    :girth(girth) => only_its_title_fits(text, girth)
  }
}

proof fn only_its_code_fits(text: [u8], seam: Seam) {
  require text.starts_with(seam.code.bytes + " ")
  claim every whole in whole_names { not text.starts_with(whole.0) }
  claim every code in codes {
    if text.starts_with(code.0) { code.0 == seam.code and code.1 == :seam(seam) }
  }

  claim any code in codes { text.starts_with(code.0) }

  prove seam.code.size == 2
  prove every whole in whole_names { whole.0.size > 2 and whole.0[2] != ' ' }
}

// What follows the name tells "seat o 1" from the seat seam.
proof fn only_its_title_fits(text: [u8], girth: Girth) {
  spec title = spelled_name(:girth(girth))

  require text.starts_with(title + " ") and text.size > title.size + 1
  require text[title.size + 1] is 'l' | 'r' | 'o' | 'i'

  claim every whole in whole_names {
    if text.starts_with(whole.0) { whole.0 == title and whole.1 == :girth(girth) }
  }

  claim any whole in whole_names { text.starts_with(whole.0) }

  prove whole_names[Seam.all.size + Int(girth)].0 == title
}

proof fn what_follows_the_name(text: [u8], call: Call) {
  require text == spelled_call(call)

  spec size = spelled_name(name_in(call)).size
  claim text.size > size and text[size] == ' ' and text[size..].trim() == from_side(call)
}

proof fn phrase_is_plain(call: Call) {
  spec phrase = spelled_call(call)
  claim phrase.size > 3 and phrase[0] is 'a'..='z' and not phrase.starts_with("no")
  claim not phrase.has(',') and every byte in phrase { byte is not 'A'..='Z' }
  claim phrase.trim() == phrase and (" ".bytes + phrase).trim() == phrase
}

proof fn joined_phrases_spell(phrases: [Text], listed: [Call]) {
  require phrases.size == listed.size
    and every i, call in listed { phrases[i] == spelled_call(call) }

  spec line = phrases.join(", ")
  claim every byte in line { byte is not 'A'..='Z' }
  claim line.lower_ascii() == line
  claim if not listed.is_empty() {
    spells(line, listed) and line.size > 3 and line[0] is 'a'..='z' and not line.starts_with("no")
  }

  last = listed.last() else return
  phrase_is_plain(last)
  count = listed.size - 1
  if count == 0 { return }

  joined_phrases_spell(phrases[..count], listed[..count])
  (before, after) = (phrases[..count].join(", "), " ".bytes + spelled_call(last))
  parts_join(before, ',', after)
}
