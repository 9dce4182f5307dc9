// Times the exporter's batch of TICKET.md. The optional arguments are the numbers of rounds, of
// phrases and of labels. It prints a checksum of every answer, and logs each part's best time.

import ingredients { Dictionary }
import ./load { Load }

fn timed<E>(edit best: Duration, work: fn() fails E) fails E {
  start = Clock.monotonic()
  work()
  best = min(best, Clock.monotonic() - start)
}

fn count_at(position: Int, usual: Size) -> Size {
  arguments = Env.args()
  argument = arguments.get(position) else return usual
  Size.of(argument.to_int() else -1) else panic("an argument isn't a count")
}

fn main() {
  load = Load.new(count_at(1, 100_000), count_at(2, 100_000))
  var sum = 0, adding = 1h, scanning = 1h, changing = 1h
  for _ in 0..count_at(0, 20) {
    var dictionary = Dictionary.new()
    timed(edit adding, () => {
      for entry in load.entries { dictionary.add(entry.phrase, entry.ingredient) }
    })

    timed(edit scanning, () => {
      for label in load.labels {
        for piece in dictionary.scan(label) {
          sum = sum *% 3 +% (piece.start + 5 * piece.end + 7 * Int(piece.ingredient else 99_999))
        }
      }
    })

    timed(edit changing, () => {
      for at in 0..load.entries.size by 10 {
        sum = sum *% 3 +% Int(dictionary.get(load.entries[at].phrase) else panic("it's lost"))
      }

      for at in 0..load.entries.size by 10 {
        sum = sum *% 3 +% Int(dictionary.remove(load.entries[at].phrase) else panic("it's lost"))
      }

      for at in 0..load.entries.size by 10 {
        dictionary.add(load.entries[at].phrase, load.entries[at].ingredient)
      }
    })
  }

  Console.print("{load.labels.sum(label => label.size)} bytes of labels, checksum {sum}")
  Log.line("add {adding.micros()} us, scan {scanning.micros()} us, change {changing.micros()} us")
}
