// What the proofs need to know about how text divides into lines and words. None of this is built.

pub spec fn is_word(text: [u8]) -> Bool {
  text.size > 0 and every byte in text { not byte.is_space() }
}

// Two texts that meet at a space keep their own words.
pub proof fn words_join(a: [u8], b: [u8]) {
  require a.size == 0 or b.size == 0 or a[a.size - 1].is_space() or b[0].is_space()
  decreases a.size
  claim (a + b).word_list() == a.word_list() + b.word_list()

  if a.size == 0 or b.size == 0 { return }
  if a[0].is_space() {
    words_join(a[1..], b)
  } else {
    end = a.word_end(1)
    words_join(a[end..], b)
  }
}

pub proof fn trim_keeps_words(text: [u8]) {
  claim text.trim().word_list() == text.word_list()

  start = spaces_from(text, 0)
  end = spaces_back(text, start, text.size)
  words_join(text[start..end], text[end..])
}

pub proof fn joined_words_read_back(words: [[u8]]) {
  require every word in words { is_word(word) }
  claim words.join(" ").word_list() == words

  if words.size == 0 { return }
  (others, last) = (words[..words.size - 1], words[words.size - 1])
  if others.size == 0 { return }
  joined_words_read_back(others)
}

pub proof fn joined_lines_read_back(lines: [[u8]]) {
  require lines.size > 0 and every line in lines { not line.has('\n') }
  claim lines.join("\n").parts('\n') == lines

  (others, last) = (lines[..lines.size - 1], lines[lines.size - 1])
  if others.size > 0 { joined_lines_read_back(others) }
}
