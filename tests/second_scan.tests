// Names that are found only when an entry's asides are left out.

import ingredients { Note }
import ./dictionaries { everyday, lookalikes }
import ./helpers { places, shown }

test "a name is found past the asides between its words" {
  label =
    "Simmondsia Chinensis (Jojoba) Seed Oil¹, Zinc Oxide [nano] (CI 77947) 12,5%, Aqua (Water)"
  [oil, oxide, water] = everyday().entries(label) else panic("there are three entries")
  expect places(everyday(), label) == [(0, 40), (42, 76), (78, 90)]
  expect [oil.verdict, oxide.verdict, water.verdict] == [:one(7), :one(8), :one(1)]
  expect oil.notes == [Note { start: 21, end: 29 }, Note { start: 38, end: 40 }]
  expect oxide.notes.map(note => label[note.start..note.end]) == ["[nano]", "12,5%"]
  expect water.notes.is_empty()
}

test "the second scan may find several names, but only of one ingredient" {
  oil = "Simmondsia Chinensis (Jojoba) Seed Oil"
  expect shown(everyday(), "{oil} / Jojoba Oil") == "{oil} / Jojoba Oil=7 <(Jojoba)>"
  expect shown(everyday(), "{oil} / Mica") == "{oil} / Mica=?"
  expect shown(everyday(), "{oil} Unsaponifiables") == "{oil} Unsaponifiables=?"
}

test "after a second scan, a name wholly inside an aside still counts, in its place" {
  oil = "Simmondsia Chinensis (Jojoba) Seed Oil"
  expect shown(everyday(), "{oil} (Limonene)") == "{oil} (Limonene)=7+10 <(Jojoba)>"
  expect shown(everyday(), "(Mica) Zinc (Eau) Oxide") == "(Mica) Zinc (Eau) Oxide=12+8+1"
}

test "after a second scan, a name that's partly in an aside doesn't count" {
  expect shown(everyday(), "Zinc¹ Oxide (Alcohol) (Denat.)")
    == "Zinc¹ Oxide (Alcohol) (Denat.)=8 <¹> <(Alcohol)> <(Denat.)>"
  expect shown(everyday([("Zinc Alcohol", 13)]), "Zinc (Lanolin) Alcohol")
    == "Zinc (Lanolin) Alcohol=13 <(Lanolin)>"
}

test "the second scan keeps the commas outside the asides, and no others" {
  known = everyday([("2 4 Diol", 13), ("Rose, Water", 14), ("Moon Rose Water", 15), ("3 Diol", 16)])
  expect shown(everyday(), "Zinc (a, b) Oxide") == "Zinc (a, b) Oxide=8 <(a, b)>"
  expect shown(everyday(), "1,2 (a) Hexanediol") == "1,2 (a) Hexanediol=6 <(a)>"
  expect shown(known, "2,4 (a) Diol") == "2,4 (a) Diol=?"
  expect shown(known, "3,2,5% Diol") == "3,2,5% Diol=?"
  between = each(", ", "⏎")
  expect shown(known, "Moon¹ Rose{between}Water") == "Moon¹ Rose{between}Water=?"
}

test "the second scan crosses a line break that the label's scan would" {
  expect shown(everyday(), "Zinc (nano)⏎Oxide, Mica") == "Zinc (nano)⏎Oxide=8 <(nano)> | Mica=12"
}

test "the words on each side of an aside stay apart" {
  expect shown(everyday(), "Lano(x)lin, CI 158¹50") == "Lano(x)lin=? | CI 158¹50=?"
}

test "a name that the second scan replaces may have run out of a note" {
  label = "Butyrospermum Parkii (Organic Shea) Butter"
  expect shown(lookalikes(), label) == "{label}=7 <(Organic Shea)>"
}
