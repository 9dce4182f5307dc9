// Makes up an exporter's dictionary and labels.
//
// The names are chemical and botanical ones that share many words. About 3 in 100 have a comma, and
// 4 in 100 an accent. A label lists 10 to 50 of them, mostly from 400 common ones, and 1 in 20 is
// unknown. A third of the labels are in capitals, and a fifth are parted by semicolons or bullets.
// None has an amount, a may-contain mark or a line break.

import random
import unicode

pub data Name { phrase: Text, ingredient: u32 }

const syllables =
  "ba ca ce ci co da di fo ga gi he la le li lo ma me mi mo na ni no pa pe pi ra ri ro sa si ta ti"
    + " to va vi za an ar en er in or ul us chry phy spe tri gly stra"

const endings = "a um us is ia ensis ata ica osa oides"
const plant_parts = "Seed Leaf Root Flower Fruit Bark Peel Kernel Stem Bud Flower/Leaf/Stem"
const plant_forms = "Oil Oil Extract Extract Extract Water Powder Butter Wax Juice Ferment"

const salts =
  "Sodium Sodium Sodium Potassium Disodium Calcium Zinc Ammonium Hydrogenated Hydrolyzed"

const groups =
  "Methyl Ethyl Propyl Butyl Hexyl Cetyl Lauryl Stearyl Hydroxy Poly Iso Di Tri Glyceryl"

const acids =
  "Acid Sulfate Chloride Stearate Alcohol Glycol Ether Esters Phosphate Copolymer Oleate"

type Lexicon { genera: List<Text>, species: List<Text>, stems: List<Text> }

fn pick(edit rng: random.Rng, choices: Str) -> Text {
  all = choices.words().list()
  all[rng.below(all.size)]
}

// Early items come up more often than late ones.
fn skewed(edit rng: random.Rng, size: Int) -> Int { rng.below(1 + rng.below(size)) }

fn made_up(edit rng: random.Rng, ending: Str) -> Text {
  var word = ""
  for _ in 0..2 + rng.below(2) { word.add(pick(edit rng, syllables)) }
  "{word[..1].upper_ascii()}{word[1..]}{ending}"
}

fn Lexicon.new(edit rng: random.Rng, size: Size) -> Lexicon {
  Lexicon {
    genera: List.filled_by(size, _ => made_up(edit rng, pick(edit rng, endings))),
    species: List.filled_by(size, _ => made_up(edit rng, pick(edit rng, endings))),
    stems: List.filled_by(size, _ => made_up(edit rng, pick(edit rng, "ol in ate ide one yl eth"))),
  }
}

fn Lexicon.botanical(self, edit rng: random.Rng) -> Text {
  var name = "{@genera[skewed(edit rng, @genera.size)]}"
  if rng.below(5) > 0 { name.add(" {@species[skewed(edit rng, @species.size)]}") }
  if rng.below(6) == 0 { name.add(" ({@genera[rng.below(@genera.size)]})") }
  if rng.below(3) > 0 { name.add(" {pick(edit rng, plant_parts)}") }
  "{name} {pick(edit rng, plant_forms)}"
}

fn Lexicon.chemical(self, edit rng: random.Rng) -> Text {
  var name = ""
  if rng.below(4) == 0 { name.add("{pick(edit rng, salts)} ") }
  if rng.below(8) == 0 {
    name.add("{pick(edit rng, "PEG- PEG- PPG- C")}{4 * rng.below(30)} ")
  }

  if rng.below(5) == 0 { name.add("{pick(edit rng, groups)} ") }

  stem = @stems[skewed(edit rng, @stems.size)]
  if rng.below(8) == 0 {
    name.add("{pick(edit rng, groups)}{pick(edit rng, groups).lower_ascii()}{stem.lower_ascii()}")
  } else {
    name.add(stem)
  }

  if rng.below(12) == 0 { name.add("-{1 + rng.below(40)}") }
  if rng.below(2) == 0 { name.add(" {pick(edit rng, acids)}") }
  name
}

fn Lexicon.name(self, edit rng: random.Rng) -> Text {
  var name = if rng.below(5) < 2 { @botanical(edit rng) } else { @chemical(edit rng) }
  match rng.below(100) {
    0 | 1 => name = "{1 + rng.below(2)},{2 + rng.below(5)}-{name}"
    2 => name.add(", {pick(edit rng, "Denat. Refined Hydrogenated")}")
    else => {}
  }

  if rng.below(100) < 4 and name.bytes.find_in(vowels) is some(at) {
    name = "{name[..at]}{pick(edit rng, "é é è ü ñ ç ô ä")}{name[at + 1..]}"
  }

  name
}

const vowels = ascii_set("aeiou")

// The register's names are all different phrases, and a label's unknown names are none of them.
pub data Load { register: List<Name>, labels: List<Text> }

pub fn Load.new(phrase_count: Size, label_count: Size, seed: Int = 1) -> Load {
  var rng = random.new(seed), seen = Set<Text>()
  lexicon = Lexicon.new(edit rng, 10 + phrase_count / 8)
  var names = List<Text>()
  while names.size < phrase_count + phrase_count / 10 {
    name = lexicon.name(edit rng)
    key = name.bytes.lower_ascii().filter(byte => byte >= '0').utf8_lossy()
    if not seen.has(key) { names.push(name) }
    seen.add(key)
  }

  unknown = names.split_off(phrase_count)
  common = List.filled_by(400, _ => {
    // The names in everyday use are the shorter ones.
    (one, other) = (names[rng.below(names.size)], names[rng.below(names.size)])
    if one.size < other.size { "{one}" } else { "{other}" }
  })

  labels = List.filled_by(label_count, _ => label(edit rng, common, names, unknown))
  register = List.filled_by(names.size, at => Name { phrase: names[at], ingredient: u32(at / 3) })
  Load { register, labels }
}

fn label(edit rng: random.Rng, common: [Text], rare: [Text], unknown: [Text]) -> Text {
  separator = match rng.below(10) {
    0 => "; "
    1 => " • "
    else => ", "
  }

  var text = ""
  for place in 0..10 + rng.below(41) {
    if place > 0 { text.add(separator) }
    text.add(match rng.below(20) {
      0 => unknown[rng.below(unknown.size)][..]
      1..=3 => rare[rng.below(rare.size)][..]
      else => common[skewed(edit rng, common.size)][..]
    })

    match rng.below(50) {
      0 => text.add(" ({common[skewed(edit rng, common.size)]})")
      1 => text.add("/{common[skewed(edit rng, common.size)]}")
      2 | 3 => text.add("*")
      else => {}
    }
  }

  if rng.below(3) == 0 { unicode.upper(text) } else { "{text}." }
}
