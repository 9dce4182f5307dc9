import /tests/plain

fn words(text: Str) -> List<Token> { tokens(text, Vocabulary.new()) }

fn texts(text: Str) -> List<Text> { words(text).map(word => "{text[word.start..word.end]}") }

fn spellings(text: Str) -> List<List<Key>> { texts(text).map(word => spelling_of(word)) }

test "spaces and punctuation part words, and belong to none" {
  expect texts(" Aqua/Water (Eau),\r\n\tGlycerin*.") == ["Aqua", "Water", "Eau", "Glycerin"]
  expect texts("a\u{a0}b\u{2011}c\u{200b}d®e\u{0}f") == ["a", "b", "c", "d", "e", "f"]
  expect texts(each("", " ", "+/-, ™\u{ad}")).is_empty()
}

test "letters, digits and numerals make separate words" {
  expect texts("CI77891 C12-15") == ["CI", "77891", "C", "12", "15"]
  expect texts("PEG-4² B₁₂") == ["PEG", "4", "²", "B", "₁₂"]
}

test "words of any script are kept, and so are damaged ones" {
  expect texts("水、グリセリン, масло ши") == ["水", "グリセリン", "масло", "ши"]
  expect texts("Cr\u{fffd}me, \u{fffd}, \u{e000}") == ["Cr\u{fffd}me", "\u{fffd}", "\u{e000}"]
}

test "an invisible character is part of a word only in its middle" {
  expect texts("\u{feff}Gly\u{ad}cerin\u{ad} x\u{ad}1") == ["Gly\u{ad}cerin", "x", "1"]
}

test "a word knows whether a comma came before it" {
  comma = each(",，﹐、､﹑،;；﹔؛|｜•●·".char_list())
  expect words("a{comma} (b) c.\nd").map(word => word.follows_comma) == [true, true, false, false]
}

test "case and Unicode form don't change a spelling" {
  (one, other) = each(
    ("GLYCERIN", "glycerin"),
    ("KARITÉ", "karite\u{301}"),
    ("Süßholz", "SÜSSHOLZ"),
    ("ＰＥＧ－４０", "peg 40"),
    ("Sun\u{fb02}ower", "Sunflower"),
    ("Gly\u{ad}cerin", "Glycerin"),
    ("TiO₂", "TIO2"),
    ("Gül Yağı", "GÜL YAĞI"),
    ("Gliserin", "GLİSERİN"),
    ("METHYLCHLOROISOTHIAZOLINONE", "Methylchloroisothiazolinone"),
  )

  expect spellings(one) == spellings(other)
}

test "accents count" {
  expect spellings("karité") != spellings("karite")
  expect spellings("ハ") != spellings("パ")
}

test "every letter counts, however long the word" {
  stem = "a".repeat(each(0..34))
  expect spellings("{stem}b") != spellings("{stem}c")
  expect spellings("{stem}a") != spellings("{stem}aa")
}

// The vocabulary has the text's words, so that long ones get keys too.
fn expect_same_as_general(text: Str) {
  var vocabulary = Vocabulary.new(), general = List<Token>()
  for word in plain.words(text) {
    if not vocabulary.has_room() { _ = vocabulary.grow() }
    _ = vocabulary.intern_spelling(spelling_of(text[word.start..word.end]))
  }

  for plain.Word { start, end, follows_comma } in plain.words(text) {
    (key, hash) = vocabulary.identify(spelling_of(text[start..end]))
    general.push(Token {
      key,
      start,
      end,
      hash,
      follows_comma: follows_comma or general.is_empty(),
    })
  }

  expect tokens(text, vocabulary) == general
}

test "the ASCII path agrees with the general one" (parts: List<Text>) {
  expect_same_as_general(parts.join(""))
}

test "the ASCII path agrees with the general one, whatever ends a run of any size" {
  run = each("AZazBYbyMmQqAZazBY", "091827364509182736")
  rest = each("", "x1, and enough text for a full load")
  for size in 0..=run.size {
    for code in 0..=255 {
      expect_same_as_general("{run[..size]}{Char(u8(code))}{rest}")
    }
  }
}

test "words and commas are read wherever a window's edge falls" {
  sample = each(
    "ab,cd",
    "a1b",
    "é, É",
    "a•b",
    "a\u{ad}b",
    "a, 水",
    "a🌿b",
    "a12,5 %b",
    "1.2,5％3%",
    "a\u{a0}.25%(.5 %",
    "Abcdefghijklmnopqrstuvwxyzabcdefg",
  )
  filler = each(" ", ",", "x", "y ", "1")
  for size in 30..70 {
    expect_same_as_general("{filler.repeat(70)[..size]}{sample}")
    expect_same_as_general("q,{filler.repeat(70)[..size]}{sample}{" ".repeat(90)}z")
  }
}

// The claims would also hold if every character were left to the slow, general path.
test "a window reads an ordinary label by itself" {
  text = "Aqua, Beurre de Karité • PEG-40 | Hydroxyethylcellulose®{" ".repeat(reach)}"
  var found = List<Token>()
  start = Place { at: 0, follows_comma: true }
  next = read_window(text.bytes[..reach], window_size, text, start, Vocabulary.new(), edit found)
  expect next.at == window_size and found == words(text) and found.size == 7
}
