// What the proofs need to know about how text divides into lines and words. None of this is built.

pub spec fn is_word(text: [u8]) -> Bool {
  text.size > 0 and every byte in text { not byte.is_space() }
}

pub proof fn words_join(a: [u8], b: [u8]) {
  require a.size == 0 or b.size == 0 or a[a.size - 1].is_space() or b[0].is_space()
  decreases a.size
  claim (a + b).word_list() == a.word_list() + b.word_list()

  if a.size == 0 or b.size == 0 { return }
  both = a + b
  if a[0].is_space() {
    space_is_skipped(a)
    space_is_skipped(both)
    prove both[1..] == a[1..] + b
    words_join(a[1..], b)
  } else {
    end = a.word_end(1)
    prove both.word_start(0) == 0 and a.word_start(0) == 0
    prove end == a.size or both[end].is_space()
    prove both.word_end(1) == end
    prove both[end..] == a[end..] + b and both[..end] == a[..end]
    words_join(a[end..], b)
  }
}

proof fn space_is_skipped(text: [u8]) {
  require text.size > 0 and text[0].is_space()
  claim text.word_list() == text[1..].word_list()

  rest = text[1..]
  start = rest.word_start(0)
  prove text.word_start(0) == start + 1
  if start < rest.size {
    end = rest.word_end(start + 1)
    prove text.word_end(start + 2) == end + 1
    prove text[start + 1..end + 1] == rest[start..end] and text[end + 1..] == rest[end..]
  }
}

proof fn trim_leaves_spaces(text: [u8], start: Int, end: Int) {
  require 0 <= start <= end <= text.size
  claim every i in start..spaces_from(text, start) { text[i].is_space() }
  claim every i in spaces_back(text, start, end)..end { text[i].is_space() }
}

pub proof fn trim_keeps_words(text: [u8]) {
  claim text.trim().word_list() == text.word_list()

  start = spaces_from(text, 0)
  end = spaces_back(text, start, text.size)
  trim_leaves_spaces(text, 0, 0)
  trim_leaves_spaces(text, start, text.size)
  prove text[..start].word_list().size == 0
  prove text[end..].word_list().size == 0
  words_join(text[..start], text[start..])
  words_join(text[start..end], text[end..])
  prove text[..start] + text[start..] == text
  prove text[start..end] + text[end..] == text[start..]
}

pub proof fn joined_words_read_back(words: [[u8]]) {
  require every word in words { is_word(word) }
  claim words.join(" ").word_list() == words

  if words.size == 0 { return }
  (others, last) = (words[..words.size - 1], words[words.size - 1])
  prove last.word_start(0) == 0 and last.word_end(1) == last.size
  prove last.word_list() == [last]
  if others.size == 0 { return }
  joined_words_read_back(others)
  words_join(others.join(" "), " ")
  words_join(others.join(" ") + " ", last)
}

pub proof fn joined_lines_read_back(lines: [[u8]]) {
  require lines.size > 0 and every line in lines { not line.has('\n') }
  claim lines.join("\n").parts('\n') == lines

  (others, last) = (lines[..lines.size - 1], lines[lines.size - 1])
  parts_join(others.join("\n"), '\n', last)
  if others.size > 0 { joined_lines_read_back(others) }
}
