# Notes

## Open questions about the spec
None.

## Rules that must always hold
1. No word of a label is silently dropped: each is in exactly one ingredient or unrecognized stretch. That includes amounts and footnotes.
2. Ingredients come back in label order, and their positions point at the words that named them.
3. At each position the longest known phrase wins, even when it contains a comma.
4. An ingredient is reported only where the label has one of its names, which in an entry may have asides between its words, and words that are broken at the ends of lines. Case and punctuation don't hide a name, except as rules 7 and 8 say, and two ingredients in a list aren't merged into a third.
5. Adding or removing a phrase changes no other phrase, not even a longer one that begins with it.
6. A phrase that's refused changes nothing.
7. An amount or a raised digit is never taken for a plain number in a name, nor the other way round.
8. In a label that's one to a line, no ingredient runs across a line break or a tab, unless its phrase was added with a comma there.
9. An entry is one ingredient only if each of its main words is in a name of that ingredient, so part of an unknown name never passes for the whole.
10. Every word is in exactly one entry. Unless that entry is unknown, the word is in one of its names or notes.
11. Entries keep their label order, and don't overlap.
12. The time to read a label's entries grows in step with its size, however its brackets nest and however often its words are broken.
13. A known name is still recognized in an entry when its words are broken at the ends of lines, even if their pieces are words of other names, except as rules 3 and 8 say.
14. An entry's start and end take in every piece of its broken words, and can be sliced from the label as it was given. But a side of "May contain" ends a word.
15. Unless an entry is unknown, none of its names has words both inside and outside one of its notes.
16. "May contain" is still a mark when its words are broken, whatever the dictionary has.

## Other rules
- A word is an amount, or else a run of letters and accents, of digits, or of numerals such as ² and ½. So "B12" is two words, and "Linalool¹" is an ingredient and an unknown "¹".
- An amount is a run of digits, then perhaps a `.` or `,` and another run, then perhaps spaces, then `%` or `％`. It's read from the left, so the amount in "1,2,5%" is "2,5%". It's one word, which ends after its sign, and its decimal comma doesn't count as a comma. Invisible characters inside it are ignored.
- An amount with no other decimal mark may start with a `.` that's directly before its digits, if that starts the text or directly follows white space or an opening bracket. It's then alike to the amount with an ASCII 0 in front. An invisible character on either side of the period keeps it out, and no other period or comma starts an amount.
- Two amounts are alike just if they have the same digits before and after the decimal mark, so "0,5 %" is "0.5%" but not "0.50%".
- Only `%` and `％` are signs, so "Ceramide 3٪" and "Ceramide 3﹪" are Ceramide 3 with no warning, and so is a row with a tab before its `%`. "Retinol <.5%" and "Retinol ．5%" are taken for "Retinol 5%". "Ceramide 3-5%" and the full-width "Ceramide ３．５％" are Ceramide 3 and an amount.
- A space is any of Unicode's space separators, such as the no-break ones, or a zero-width space. A tab or a line break isn't one. A digit may be of any script, but a numeral isn't one.
- The raised digits ⁰ to ⁹ are alike only to themselves. Lowered digits are alike to plain ones, so "B₁₂" is "B12". So is a circled digit, and "Ceramide③" is Ceramide 3 with no warning. Raised and lowered digits side by side are one word, so "Vitamin B₁₂¹" isn't found as Vitamin B12.
- Punctuation and symbols, such as `*`, `®`, `+/-`, emoji and a `%` that ends no amount, aren't words, and are never reported as unknown. An apostrophe parts "John's" into two words. But the digit of a keycap emoji is a word, and ℹ is a letter.
- Signs and primes are ignored. So "(-)-Limonene" is taken for "(+)-Limonene", and "N,N-Dimethylurea" for "N,N'-Dimethylurea", with no warning, and a dictionary can't give the two different numbers.
- Enclosed letters are symbols, because labels use Ⓡ for ®. So "Ⓐⓠⓤⓐ" gives no piece at all.
- A match crosses a comma only where the phrase has one. So "Alcohol, Denat." needs a spelling with that comma in the dictionary, or "Denat" is reported as unknown. That goes for the Japanese `・` too, which both parts lists and appears inside names.
- The marks that count as commas are the commas and semicolons of every script, the low quotation mark `‚`, upright bars, raised dots such as `·` and `・`, bullets, and the geometric shapes from U+25A0 to U+25FF, such as `▪` and `◆`.
- Apart from the line breaks and tabs of a label that's one to a line, no further mark parts a list for a scan. So two names with only a period, colon, slash, dash, star, arrow or emoji between them may be taken for a third, with no warning.
- README.md says when a label is one to a line. A line break is a line feed, carriage return, vertical tab, form feed, U+0085, U+2028 or U+2029. A tab counts as a comma there but doesn't end a line, so "Aqua⇥- Mica" has a dash between two words. A period is `.` or `。` in any of their forms, and a dash is any that Unicode lists, including hyphens and minus signs. Either needs a space directly after it to turn the rule off, so "PEG-40" and "C.I.77491" don't.
- Numbers are words for that rule too. So a numbered list ("1. Lanolin") isn't one to a line, and nor is one with a line like "Alcohol Denat. 5%" or "Aqua - 70%". Its lines may then be merged with no warning.
- The replacement character U+FFFD counts as a letter, so a damaged word is reported as unknown.
- Chinese radicals, which text from a PDF often has in place of characters, count as letters, and so do Unicode's outlined capitals. So "⽔" is found as "水". A radical that has no normal form, such as "⻩", isn't taken for the character that it looks like.
- Words are compared after Unicode's compatibility normalization and full case folding, with the Turkish ı and İ taken as i. Invisible characters such as a soft hyphen are ignored, but a zero-width space parts words.
- A piece runs from the start of its first word to the end of its last, so it leaves out a closing bracket or period.
- Unknown words in a row are one stretch, even across commas.
- An ingredient's number is any u32 that the caller supplies. It isn't checked against any register.
- An ingredient that's named twice, as in "Aqua (Water)", is reported twice.
- Adding a phrase again with the same number is allowed, and labels may then have the commas of either spelling, or of both at once. `get` and `remove` ignore commas, and a removal forgets all of the phrase's spellings.

### Entries
- An aside is an amount, a word of raised digits, or a pair of brackets with a word inside, along with all that's in it. Other words are main words, and that includes a word like "₁₂¹" or "½".
- The brackets are ( ), [ ] and （ ）. A closing one pairs with the nearest open one of any shape, but not across a line break or a tab that counts as a comma. An unpaired one is mere punctuation, and so is a pair that holds a may-contain mark at any depth.
- A may-contain mark is "±", "+/-" with any dash, or the phrase "May contain". The phrase is matched as a name is, so in any case and across any punctuation but a comma. A pair holds it only if it has both words. Nothing else is a mark, so "+ / -", "＋／－", "+-", "May also contain" and "Peut contenir" flag nothing.
- An entry is flagged if it starts at or after the end of a mark. So one that has the label's first mark inside it isn't.
- Entries part at whatever a scan counts as a comma, at `:` and `：`, at a period with white space after it, at a dash with white space on both sides, and on each side of a mark. They don't part at a `,` or `:` with a digit directly on each side, inside an aside, inside a broken word, or inside a name that a scan finds. So "Lanolin [+/- Alcohol]" is one entry with no flag.
- White space is a space, a tab or a line break, as those are given above. Periods and dashes are as above too, so a `。` parts entries only with white space after it.
- A part with no words is no entry. A part with only asides joins the entry before it, if nothing but periods, dashes or colons parts them.
- If a scan leaves a main word unrecognized, the entry's main words are scanned again. They stay separate words, and keep the commas and line breaks that the label's scan counted, apart from those inside an aside. If that finds only names of one ingredient, they replace the entry's names, apart from any that lie wholly inside one aside. Otherwise the entry is unknown, as is one with no main word.
- A mixed entry's numbers are in the order in which their names start.
- A note is an aside that has a word in none of the entry's names. A name from the second scan has only main words, even if it runs past an aside.
- Rule 15 goes by the names and notes that an entry would otherwise end up with, and breaking it doesn't lead to a second scan. So "Butyrospermum Parkii (Organic Shea) Butter" is known, but "Lanolin (alcohol free)" is neither Lanolin Alcohol nor Lanolin.

### Broken words
- A word is broken at a letter, a hyphen, one line break and a letter, unless the label is one to a line. The hyphen is "-", U+2010 or a soft hyphen. Spaces may stand on either side of the line break, but a tab or another invisible character may not. A carriage return and then a line feed are one line break.
- Only the scans for entries join a broken word's pieces. Each break may be joined, or else kept as a hyphen of the name, so "Coco-⏎Gluco-⏎side" is Coco-Glucoside.
- The breaks are settled from left to right, by the longest name that starts and ends with a whole word. Of two that are as long, the one that joins the first break where they differ wins.
- A broken word that's in no such name stays in pieces, which are scanned as separate words. So "Aqua-⏎Water" is Aqua, but "Aqua-⏎Wa-⏎ter" is unknown.
- If the second scan fails with a word in pieces, it's tried once more with every word whole.
- A word that the first scan left in pieces may still be known. To find out, the label is scanned and parted with every word whole. The word is known if it's then in a name, or is a main word of an entry whose second scan succeeds by joining such pieces.
- An entry is in doubt if it's unknown, or has a main word of such a second scan. But that scan raises no doubt if one name of the first has all of its words, so "Tea-⏎tree (Oil)" is Tea Tree Oil even if Teatree is known.
- The label is read again with the known words whole. Between two places where both readings end an entry, the new entries replace the old if any of those is in doubt.
- The phrase "May contain" may start and end at any piece, so "Talc-⏎May con-⏎tain-⏎Mica" has the mark. A break at its side counts as the edge of a word, where entries part and a name may start or end. Only a name of the first scan is kept whole across it, as at any mark.
