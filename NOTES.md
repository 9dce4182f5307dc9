# Notes

## Open questions about the spec
None.

## Rules that must always hold
README.md explains the terms.

1. No word of a label is silently dropped, not even an amount or a footnote. Each is in exactly one piece of a scan, and in exactly one entry. Unless that entry is unknown, the word is in one of its names or notes.
2. Pieces and entries keep their label order and don't overlap. Their positions point at their words, and can be sliced from the label as it was given. An entry takes in every fragment of its broken words, but a side of "May contain" ends a word.
3. At each position the longest known phrase wins, even when it contains a comma.
4. An ingredient is reported only where the label has one of its names, which in an entry may have asides between its words, and broken words. Case and punctuation don't hide a name, except as rules 5 and 6 say, and two ingredients in a list aren't merged into a third.
5. An amount or a raised digit is never taken for a plain number in a name, nor the other way round.
6. In a label that's one to a line, no ingredient runs across a line break or a tab, unless its phrase was added with a comma there.
7. Part of a name never passes for the whole. An entry is one ingredient only if each of its main words is in a name of that ingredient, and no name of a known entry has words both inside and outside one of its notes.
8. A known name is still recognized in an entry when its words are broken, even if their fragments are words of other names, except as rules 3 and 6 say. "May contain" is still a mark when its words are broken, whatever the dictionary has.
9. Adding or removing a phrase changes no other phrase, not even a longer one that begins with it, and a phrase that's refused changes nothing.
10. The time to read a label's entries grows in step with its size, however its brackets nest and however often its words are broken.

## Other rules
### Characters
- A space is any of Unicode's space separators, such as the no-break ones, or a zero-width space. A line break is a line feed, carriage return, vertical tab, form feed, U+0085, U+2028 or U+2029. White space is a space, a line break or a tab.
- A period is `.` or `。` in any of their forms, and a dash is any that Unicode lists, including hyphens and minus signs. The colons that part entries are `:` and `：`. The brackets are ( ), [ ] and （ ）.
- What counts as a comma is a comma or a semicolon of any script, the low quotation mark `‚`, an upright bar, a raised dot such as `·`, a bullet, or a geometric shape from U+25A0 to U+25FF. That includes the Japanese `・`, though it also appears inside names.
- Punctuation and symbols, such as `*`, `®`, emoji and a `%` that ends no amount, are never reported as unknown. But the digit of a keycap emoji is a word.
- ℹ, Unicode's outlined capitals and the replacement character U+FFFD count as letters, so a damaged word is reported as unknown. So do Chinese radicals, which text from a PDF often has in place of characters. "⽔" is found as "水", but a radical with no normal form, such as "⻩", isn't taken for the character that it looks like.

### Words and amounts
- A word is an amount, or else a run of letters and accents, of digits of any script, or of numerals such as ² and ½. So "B12" and "John's" are two words each, and a scan of "Linalool¹" gives an ingredient and an unrecognized "¹".
- Words are compared after Unicode's compatibility normalization and full case folding, with the Turkish ı and İ taken as i. Invisible characters such as a soft hyphen are ignored, but a zero-width space parts words.
- The raised digits ⁰ to ⁹ are alike only to themselves, but lowered ones are alike to plain ones, so "B₁₂" is "B12". Raised and lowered digits side by side are one word, so "Vitamin B₁₂¹" isn't found as Vitamin B12. "₁₂¹" and "½" are main words.
- An amount is a run of digits, then perhaps a `.` or `,` and another run, then perhaps spaces, and then its sign, where it ends. It's read from the left, so the amount in "1,2,5%" is "2,5%". Its decimal comma doesn't count as a comma, and invisible characters inside it are ignored.
- A `.` starts an amount only if the digits come directly after it and have no other decimal mark. An invisible character on either side of the period keeps it out, and no other period or comma starts one.
- Two amounts are alike just if they have the same digits before and after the decimal mark, so "0.5%" isn't "0.50%". One that starts with a period counts as having an ASCII 0 in front.

### Phrases and scans
- An ingredient's number is any u32 that the caller supplies. It isn't checked against any register.
- Adding a phrase again with the same number is allowed, and labels may then have the commas of either spelling, or of both at once. `get` and `remove` ignore commas, and a removal forgets all of the phrase's spellings.
- A piece leaves out a closing bracket or period after its last word, and an unrecognized stretch runs on across commas. A scan reports an ingredient as often as it's named, so twice in "Aqua (Water)".
- In the tests for one to a line, numbers are words, and the space has to come directly after the period or the dash. So "PEG-40" and "C.I.77491" pass. A tab doesn't end a line, so "Aqua⇥- Mica", where ⇥ is a tab, fails them.

### Entries
- A closing bracket pairs with the nearest open one of any shape, but not across a line break or a tab that counts as a comma. An unpaired one is mere punctuation, and so is a pair that holds a whole mark at any depth.
- "+/-" may have any dash. "May contain" is matched as a name is, so in any case and across any punctuation but a comma. An entry is flagged if it starts at or after the end of a mark, so one that has the first mark inside it isn't.
- A stretch with no words is no entry. Asides that stand alone join the entry before them only if nothing but periods, dashes or colons parts them.
- In a second scan, the main words stay separate, and keep the commas and line breaks that the first scan counted, apart from those inside an aside. Its names replace the entry's, apart from any that lie wholly inside one aside. They have only main words, even where they run past an aside.
- A mixed entry's numbers are in the order in which their names start.
- Whether a name is partly inside a note goes by the names and notes that the entry would end up with, and doesn't lead to a second scan. So "Butyrospermum Parkii (Organic Shea) Butter" is known, but "Lanolin (alcohol free)" isn't Lanolin.

### Broken words
- A word is broken at each hyphenation, which is a letter, a hyphen, one line break and a letter. The hyphen is "-", U+2010 or a soft hyphen. Spaces may stand on either side of the line break, but a tab or another invisible character may not. A carriage return and then a line feed are one line break.
- Each hyphenation may be joined or kept, so "Coco-⏎Gluco-⏎side" is Coco-Glucoside. They're settled from left to right, by the longest name that starts and ends with a whole word. Of two that are as long, the one that joins the first hyphenation where they differ wins. A word that's in no such name stays in fragments.
- If a second scan fails with a word in fragments, it's tried once more with every word whole.
- A word that the first scan left in fragments may still be known. To find out, the label is scanned and parted with every word whole. The word is known if it's then in a name, or is a main word of an entry whose second scan succeeds by joining such fragments.
- An entry is in doubt if it's unknown, or has a main word of such a second scan. But that scan raises no doubt if one name of the first has all of its words, so "Tea-⏎tree (Oil)" is Tea Tree Oil even if Teatree is known.
- The label is then read again with the known words whole. Between two places where both readings end an entry, the new entries replace the old if any of those is in doubt. So "Coconut - Water-⏎melon (Citrullus Lanatus) Seed Oil" is two entries even if Coconut Water is known, and "Lemon¹ Tea-⏎tree Oil" is Lemon Teatree Oil even if Tea Tree Oil is.
- "May contain" may start and end at any fragment, so "Talc-⏎May con-⏎tain-⏎Mica" has the mark. A hyphenation at its side is the edge of a word, where entries part and a name may start or end. Only a name of the first scan is kept whole across it, as at any mark.
