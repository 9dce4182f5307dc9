// Compares the dictionary with a plain list of phrases that's searched from the start. Texts are
// built from known words, so the model never has to split or fold one, and shares no code with it.

import ingredients { Dictionary, Ingredient, Piece, Refusal }
import random
import unicode

// Words with the same number are the same word, written in capitals or not.
data Written { number: Size, is_capitals: Bool, gap: Gap }

table Gap   | text: Str | is_comma: Bool {
  space     | " "       | false
  dash      | "–"       | false
  bracket   | ") ("     | false
  comma     | ","       | true
  semicolon | " ;\n"    | true
  line      | "\n"      | false
}

// One stem is short, one isn't ASCII, and one is too long to pack.
const stems: List<(Text, Text)> = [
  ("oil", "OIL"),
  ("süß", "SÜSS"),
  ("hydroxypropyltrimonium", "HYDROXYPROPYLTRIMONIUM"),
]

// Returns the text, and where each word starts and ends in it.
fn write(words: [Written]) -> (Text, List<(Size, Size)>) {
  var text = "", spans = List<(Size, Size)>()
  for word in words {
    text.add(word.gap.text)
    start = text.size
    (small, capitals) = stems[word.number % 3]
    text.add(if word.is_capitals { capitals } else { small })
    text.add("z".repeat(word.number / 3))
    spans.push((start, text.size))
  }

  (text, spans)
}

data Phrase { numbers: List<Size>, commas: List<Bool>, ingredient: Ingredient }

fn Phrase.begins(self, label: [Written]) -> Bool {
  @numbers.size <= label.size and every at, number in @numbers {
    label[at].number == number and (at == 0 or @commas[at] or not label[at].gap.is_comma)
  }
}

type Model { phrases: List<Phrase> = [] }

fn Model.find(self, words: [Written]) -> Int? {
  numbers = words.map(word => word.number)
  @phrases.find_where(phrase => phrase.numbers == numbers)
}

fn Model.add(edit self, words: [Written], ingredient: Ingredient) -> Refusal? {
  if words.is_empty() { return :no_words }

  commas = words.map(word => word.gap.is_comma)
  if @find(words) is some(index) {
    edit phrase = @phrases[index]
    if phrase.ingredient != ingredient { return :taken(phrase.ingredient) }
    for at, is_comma in commas { phrase.commas[at] = phrase.commas[at] or is_comma }
  } else {
    @phrases.push(Phrase { numbers: words.map(word => word.number), commas, ingredient })
  }

  none
}

// No gap has a period or a dash with a space after it, so a label with no comma is one to a line.
fn with_commas(label: [Written]) -> List<Written> {
  is_one_to_a_line = not label.any(word => word.gap.is_comma)
  label.map(word => if is_one_to_a_line and word.gap == :line {
    Written { ..word, gap: :comma }
  } else {
    word
  })
}

fn Model.scan(self, written: [Written]) -> List<Piece> {
  (_, spans) = write(written)
  label = with_commas(written)
  var pieces = List<Piece>(), at = 0
  while at < label.size {
    var start = spans[at].0, ingredient: Ingredient? = none
    fitting = @phrases.filter(phrase => phrase.begins(label[at..]))
    if fitting.max_by(phrase => phrase.numbers.size) is some(longest) {
      ingredient = longest.ingredient
      at += longest.numbers.size
    } else {
      if pieces.last() is some(Piece { start: earlier, ingredient: none, .. }) {
        start = earlier
        pieces.pop()
      }

      at += 1
    }

    pieces.push(Piece { start, end: spans[at - 1].1, ingredient })
  }

  pieces
}

type Action = add | remove | scan

fn step(
  edit dictionary: Dictionary,
  edit model: Model,
  action: Action,
  words: [Written],
  ingredient: Ingredient,
) {
  (text, _) = write(words)
  expect dictionary.get(text) == model.find(words).map(index => model.phrases[index].ingredient)

  match action {
    :add => {
      var refusal: Refusal? = none
      dictionary.add(text, ingredient) catch e { refusal = e }
      expect refusal == model.add(words, ingredient)
    }
    :remove => {
      removed = model.find(words).map(index => model.phrases.remove(index).ingredient)
      expect dictionary.remove(text) == removed
    }
    :scan => {}
  }

  expect dictionary.size == model.phrases.size
  expect dictionary.scan(text) == model.scan(words)
}

type Few = Int where 0 <= it < 3

test "it agrees with the model" (steps: List<(Action, List<(Few, Bool, Gap)>, Few)>) {
  var dictionary = Dictionary.new(), model = Model {}
  for (action, picks, ingredient) in steps {
    words = picks.map(((number, is_capitals, gap)) => Written { number, is_capitals, gap })
    step(edit dictionary, edit model, action, words, u32(ingredient))
  }
}

// With few words, phrases overlap all the time. With many, tables grow and ids are reused.
test "it agrees with the model through a long run" {
  (word_count, longest_phrase) = each((2, 6), (4, 4), (15, 2), (150, 1))
  var dictionary = Dictionary.new(), model = Model {}, rng = random.new(1)
  for _ in 0..2000 {
    action = Action.all[rng.below(3)]
    size = 1 + rng.below(if action == :scan { 20 } else { longest_phrase })
    words = List.filled_by(size, _ => Written {
      number: rng.below(word_count),
      is_capitals: rng.below(2) == 0,
      gap: Gap.all[rng.below(Gap.all.size)],
    })

    step(edit dictionary, edit model, action, words, u32(rng.below(1000)))
  }
}

test "every letter and digit of any text is in exactly one piece" (
  phrases: List<Text>,
  rest: Text,
) {
  var dictionary = Dictionary.new()
  for number, phrase in phrases {
    dictionary.add(phrase, u32(number)) catch _ {}
  }

  label = "{rest}{phrases.join(" ")} {rest}"
  pieces = dictionary.scan(label)
  for piece in pieces {
    expect dictionary.get(label[piece.start..piece.end]) == piece.ingredient
      or piece.ingredient is none
  }

  for (at, c) in unicode.char_indices(label) {
    if (unicode.is_letter(c) or unicode.is_digit(c)) and not unicode.is_default_ignorable(c) {
      expect pieces.count(piece => piece.start <= at < piece.end) == 1
    }
  }
}
