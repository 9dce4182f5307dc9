import ./tests/helpers { dictionary_of }

test "a phrase is found whatever its case and punctuation" {
  dictionary = dictionary_of([("PEG-40 Castor Oil", 7)])
  expect dictionary.get(each("PEG-40 Castor Oil", "peg40 castor-oil.", " Peg 40, CASTOR\nOIL")) == 7
}

test "only the whole phrase is found" {
  dictionary = dictionary_of([("PEG-40 Castor Oil", 7)])
  other =
    each("", "PEG-40", "Castor Oil", "PEG-4 Castor Oil", "PEG-40 Castor Oil Oil", "PEG-40 Wax")
  expect dictionary.get(other) is none
}

test "synonyms share a number, and any number will do" {
  number = each(0, 1, u32.max_value())
  dictionary = dictionary_of([("Aqua", number), ("Water", number), ("WATER", number)])
  expect dictionary.get("aqua") == number and dictionary.get("water") == number
  expect dictionary.size == 2
}

test "words and beginnings that phrases share are stored once" {
  dictionary = dictionary_of([("Rose Oil", 1), ("Rose Water", 2), ("Rose", 3), ("Water", 4)])
  expect dictionary.trie.vocabulary.size == 3 and dictionary.trie.edge_count() == 4
}

test "a phrase can't name two ingredients" {
  var dictionary = dictionary_of([("Shea Butter", 1)])
  expect dictionary.add("shea-butter", 2) fails :taken(1)
  expect dictionary.get("Shea Butter") == 1 and dictionary.size == 1
}

test "a phrase needs a word" {
  var dictionary = Dictionary.new()
  expect dictionary.add(each("", " ", "+/-"), 1) fails :no_words
}

test "a phrase that doesn't fit is refused whole" {
  var dictionary = Dictionary { ..Dictionary.new(), trie: Trie.new(max_edges: 3) }
  dictionary.add("a b", 1)
  expect dictionary.add("a c d", 2) fails :full
  expect dictionary.trie.vocabulary.size == 2
  dictionary.add("a c", 3)
  dictionary.add("a", 4)
  expect dictionary.add("e", 5) fails :full
}

test "a refusal says why" {
  expect "{Refusal.no_words}" == "the phrase has no words"
  expect "{Refusal.taken(7)}" == "the phrase already names ingredient 7"
  expect "{Refusal.full}" == "the dictionary has no room for the phrase"
}

test "removing a phrase leaves longer phrases that begin with it" {
  var dictionary = dictionary_of([("Castor Oil", 1), ("Castor Oil Ester", 2)])
  expect dictionary.remove("castor-oil") == 1
  expect dictionary.get("Castor Oil") is none and dictionary.get("Castor Oil Ester") == 2
}

test "removing a phrase leaves its beginnings, its siblings and its synonyms" {
  var dictionary = dictionary_of([("Rose", 1), ("Rose Oil", 2), ("Rose Wax", 3), ("Oil", 2)])
  expect dictionary.remove("Rose Oil") == 2
  expect dictionary.get("Rose Wax") == 3 and dictionary.get("Oil") == 2
  expect dictionary.remove("Rose Wax") == 3
  expect dictionary.get("Rose") == 1 and dictionary.size == 2
}

test "removing what isn't a phrase changes nothing" {
  var dictionary = dictionary_of([("Castor Oil", 1)])
  expect dictionary.remove(each("", "Castor", "Oil", "Castor Oil Ester")) is none
  expect dictionary.get("Castor Oil") == 1 and dictionary.size == 1
}

test "a removed phrase gives back its room, and doesn't haunt the phrase that takes it" {
  var dictionary = Dictionary { ..Dictionary.new(), trie: Trie.new(max_edges: 3) }
  dictionary.add("a b a", 1)
  expect dictionary.remove("a b a") == 1
  expect dictionary.trie.vocabulary.size == 0 and dictionary.trie.edge_count() == 0
  dictionary.add("c d e", 2)
  expect dictionary.get(each("a b a", "c", "c d")) is none and dictionary.get("c d e") == 2
}

test "a phrase that fits only after a sweep is added, and one that doesn't changes nothing" {
  var dictionary = Dictionary { ..Dictionary.new(), trie: Trie.new(max_edges: 5) }
  dictionary.add("a", 1)
  dictionary.add("b c, d e", 2)
  expect dictionary.remove("a") == 1 and dictionary.trie.edge_count() == 5
  expect dictionary.add("f g", 3) fails :full
  expect dictionary.trie.edge_count() == 5
  dictionary.add("f", 3)
  expect dictionary.scan("a f, b c, d e").map(piece => piece.ingredient) == [none, 3, 2]
}

test "a steady turnover of phrases needs no more nodes or words" {
  var dictionary = dictionary_of([("a b c d e f g h i j", 1)])
  stem = "z".repeat(each(1, 400))
  for number in 0..100 {
    dictionary.add("{number} {stem}{Char(u8('a' + number % 26))}", 2)
    expect dictionary.remove("{number} {stem}{Char(u8('a' + number % 26))}") == 2
    expect dictionary.trie.edge_count() + dictionary.trie.vocabulary.chunk_count() <= 20
    expect dictionary.trie.vocabulary.size <= 20
  }
}

type Letter = a | b | c
type FewLetters = List<Letter> where 1 <= it.size <= 4

// The claims allow `:full` wherever the trie lacks room before a sweep, so this asks for more.
test "a phrase is refused as full just if the phrases would need too many nodes" (
  steps: List<(Bool, FewLetters)>,
) {
  var dictionary = Dictionary { ..Dictionary.new(), trie: Trie.new(max_edges: 6) }
  var held = Set<List<Letter>>()
  for (is_added, letters) in steps {
    phrase = letters.map(letter => letter.name).join(" ")
    if not is_added {
      expect (dictionary.remove(phrase) is not none) == held.swap_remove(letters)
      continue
    }

    var beginnings = Set<List<Letter>>()
    for each_phrase in held.keys() + [letters] {
      for size in 1..=each_phrase.size { beginnings.add(each_phrase[..size]) }
    }

    if beginnings.size > 6 {
      expect dictionary.add(phrase, 1) fails :full
    } else {
      dictionary.add(phrase, 1)
      held.add(letters)
    }

    expect dictionary.size == held.size
  }
}
