// Lemmas for the proof that the shorthand reads back.
part of shorthand

proof fn phrase_is_plain(call: Call) {
  spec phrase = spelled_call(call)
  claim phrase.size > 3 and phrase[0] is 'a'..='z' and not phrase.starts_with("no")
  claim not phrase.has(',') and every byte in phrase { byte is not 'A'..='Z' }
  claim phrase.trim() == phrase and (" ".bytes + phrase).trim() == phrase
}

proof fn joined_phrases_spell(phrases: [Text], listed: [Call]) {
  require phrases.size == listed.size
    and every i, call in listed { phrases[i] == spelled_call(call) }

  spec line = phrases.join(", ")
  claim every byte in line { byte is not 'A'..='Z' }
  claim line.lower_ascii() == line
  claim if not listed.is_empty() {
    spells(line, listed) and line.size > 3 and line[0] is 'a'..='z' and not line.starts_with("no")
  }

  last = listed.last() else return
  phrase_is_plain(last)
  count = listed.size - 1
  if count == 0 { return }

  joined_phrases_spell(phrases[..count], listed[..count])
  (before, after) = (phrases[..count].join(", "), " ".bytes + spelled_call(last))
  parts_join(before, ',', after)
}
