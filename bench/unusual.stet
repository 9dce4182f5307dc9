// Times inputs that are unlike the exporter's batch, so that tuning for it doesn't slow them.

import ingredients { Dictionary }
import ./load { Load }

fn timed<E>(what: Str, count: Int, work: fn() -> Int fails E) fails E {
  var best = 1h, answer = 0
  for _ in 0..3 {
    start = Clock.monotonic()
    for _ in 0..count { answer += work() }
    best = min(best, Clock.monotonic() - start)
  }

  Console.print("{what}: {best.micros() * 1000 / count} ns, answer {answer}")
}

fn dictionary_of(phrases: [Str]) -> Dictionary {
  var dictionary = Dictionary.new()
  for number, phrase in phrases { dictionary.add(phrase, u32(number)) }
  dictionary
}

fn main() {
  timed("a new dictionary of one phrase", 100_000, () => dictionary_of(["Aqua"]).size)
  var small = dictionary_of(["Aqua", "Shea Butter", "Масло ши", "グリセリン", "水"])
  for label in ["", "Aqua", "Aqua, Shea Butter, Mica"] {
    timed("the label \"{label}\"", 100_000, () => small.scan(label).size)
  }

  timed("get", 100_000, () => Int(small.get("Shea Butter") else 0))
  timed("add and remove", 100_000, () => {
    small.add("Castor Oil", 1)
    Int(small.remove("Castor Oil") else 0)
  })

  for part in [
    "Масло ши, ",
    "水、グリセリン、",
    "Karite\u{301}, ",
    "a1",
    "Aqua 0,5 %, ",
    "Aqua，",
    "x",
    "🌿",
    ",",
  ] {
    label = part.repeat(1000)
    timed("1,000 times \"{part}\"", 100, () => small.scan(label).size)
  }

  (long, longer) = (dictionary_of(["{"a ".repeat(1000)}b"]), "a ".repeat(10_000))
  timed("10,000 words that nearly match a phrase of 1,000", 1, () => long.scan(longer).size)

  load = Load.new(100_000, 10_000)
  large = dictionary_of(load.register.map(name => name.phrase[..]))
  joined = load.labels.join(", ")
  timed("10,000 labels in one text", 1, () => large.scan(joined).size)
  unparted = load.labels.map(label => label.replace(",", "\n"))
  timed("10,000 labels with line breaks for commas", 1, () => {
    unparted.sum(label => large.scan(label).size)
  })

  for (marks, separator) in [("line breaks", "\n"), ("slashes", " / ")] {
    names = load.register.map(name => name.phrase.replace(",", " ").replace(".", ""))
    labels = names.chunks(25).map(chunk => chunk.join(separator))
    timed("4,000 labels parted only by {marks}", 1, () => {
      labels.sum(label => large.scan(label).size)
    })
  }
}
