// However an agreement is punctuated, it protects at least what it does when it's written plainly.
import ./helpers { expect_as_protective }

const interview = "[fonte: Ana]\nR: b c [off, sem nome] tudo d\nR: e [on, com nome]\n"
const symbols = "!\"#$%&'()*+,-./:;<=>?@[\\]^_`\{|}~«»‘’“”–—…"

fn expect_as_plain(written: Str, plain: Str) {
  spoken: List<Text> = ["b", "c", "tudo", "d", "e"]
  expect_as_protective("{interview}[{written}]", "{interview}[{plain}]", spoken)
}

test "a stray symbol between an agreement's parts takes no protection away" {
  parts: List<Text> = [
    "depois",
    "6/1/2027",
    each("off", "sem nome", "on", "off, com nome"),
    ":",
    each("tudo", `"c tudo"`, `resposta "d"`),
  ]
  at = each(0..=parts.size)
  (before, after) = each((" ", " "), ("", " "), (" ", ""))
  for symbol in symbols.chars {
    written = "{parts[..at].join(" ")}{before}{symbol}{after}{parts[at..].join(" ")}"
    expect_as_plain(written, parts.join(" "))
  }
}

test "nor do other symbols in place of its quotation marks" {
  heading = "depois 6/1/2027 {each("off", "on", "com nome")}:"
  quoted = each("tudo", "d")
  for opening in "'‘«„‹<(*_`".chars {
    for closing in symbols.chars {
      expect_as_plain("{heading} {opening}{quoted}{closing}", "{heading} \"{quoted}\"")
    }
  }
}
