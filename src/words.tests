test "case, accents and punctuation don't matter" {
  expect keys("“Licitação”, NÃO: R$ 1.500!") == ["licitacao", "nao", "r", "1", "500"]
  expect keys(" … ").is_empty()
}

test "nor does the way that an editor stored a word" {
  written = each("ofício", "ofi\u{301}cio", "ofí\u{ad}cio", "o\u{fb01}cio", "\u{feff}ofício")
  expect keys(written) == ["oficio"]
}

test "a phrase is found as whole words, even where it overlaps itself" {
  words = split("Não, não, não. Anão não")
  expect occurrences(words, keys("nao nao"))
    == [Span { start: 0, end: 2 }, Span { start: 1, end: 3 }]
  expect occurrences(words, keys("anão não")) == [Span { start: 3, end: 5 }]
  expect occurrences(words, keys(each("", "sim", "a b c d e f"))).is_empty()
}

test "words and the gaps between them make up the text" (text: Text) {
  words = split(text)
  var rebuilt = ""
  for index, word in words {
    rebuilt.add(gap_before(text, words, index) + word.span.of(text))
  }

  expect rebuilt + gap_before(text, words, words.size) == text
}
