// Times an exporter's batch from bench/load.stet. Each round adds 100,000 phrases, scans 100,000
// labels, reads their entries, and then gets, removes and adds again a tenth of the phrases.
//
// The optional arguments are the numbers of rounds, of phrases and of labels. It prints a checksum
// of every answer, and logs each part's best time.

import ingredients { Dictionary, Entry }
import ./load { Load }

fn timed<E>(edit best: Duration, work: fn() fails E) fails E {
  start = Clock.monotonic()
  work()
  best = min(best, Clock.monotonic() - start)
}

fn count_at(position: Int, usual: Size) -> Size {
  arguments = Env.args()
  argument = arguments.get(position) else return usual
  Size.of(argument.to_int() else -1) else panic("an argument isn't a count")
}

fn checksum(entry: Entry) -> Int {
  numbers = match entry.verdict {
    :one(number) => Int(number)
    :mixed(all) => all.sum(number => Int(number))
    :unknown => 99_999
  }

  notes = entry.notes.sum(note => note.start + note.end)
  entry.start + 5 * entry.end + 7 * numbers + 11 * notes + Int(entry.may_contain)
}

fn main() {
  load = Load.new(count_at(1, 100_000), count_at(2, 100_000))
  var sum = 0, adding = 1h, scanning = 1h, reading = 1h, changing = 1h
  for _ in 0..count_at(0, 20) {
    var dictionary = Dictionary.new()
    timed(edit adding, () => {
      for name in load.register { dictionary.add(name.phrase, name.ingredient) }
    })

    timed(edit scanning, () => {
      for label in load.labels {
        for piece in dictionary.scan(label) {
          sum = sum *% 3 +% (piece.start + 5 * piece.end + 7 * Int(piece.ingredient else 99_999))
        }
      }
    })

    timed(edit reading, () => {
      for label in load.labels {
        for entry in dictionary.entries(label) { sum = sum *% 3 +% checksum(entry) }
      }
    })

    timed(edit changing, () => {
      for at in 0..load.register.size by 10 {
        sum = sum *% 3 +% Int(dictionary.get(load.register[at].phrase) else panic("it's lost"))
      }

      for at in 0..load.register.size by 10 {
        sum = sum *% 3 +% Int(dictionary.remove(load.register[at].phrase) else panic("it's lost"))
      }

      for at in 0..load.register.size by 10 {
        dictionary.add(load.register[at].phrase, load.register[at].ingredient)
      }
    })
  }

  Console.print("{load.labels.sum(label => label.size)} bytes of labels, checksum {sum}")
  Log.line("add {adding.micros()} us, scan {scanning.micros()} us")
  Log.line("entries {reading.micros()} us, change {changing.micros()} us")
}
