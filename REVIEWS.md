# Reviews

## 2027-01-09, after the ticket on broken words
⏎ stands for a line feed. Everything here was seen through a small caller of the public calls.

**Tried:** about 90 labels by hand, for the edges of a break, other scripts, marks, asides, amounts and the gaps that README.md and NOTES.md name. Long words after a removal. 240,000 random labels, each read whole and then with its words broken: the half whose pieces are no words of the dictionary all agreed, and the other half led to the bugs below. 20 kinds of hostile label, with up to 200,000 breaks, brackets, accents or amounts: each took under a second, and its time grew in step with its size. Nothing panicked.

### Bugs
Both lose a name that's found only with its asides left out. Both are rare, and give an entry that needs a look, not a wrong single ingredient.

**1. A broken word's piece merges its entry with a neighbor, and both ingredients are lost.**
- Dictionary: Aqua 1, Coconut 2, Coconut Water 3, Watermelon Seed Oil 4.
- Label: "Aqua - Coconut - Water-⏎melon (Citrullus Lanatus) Seed Oil".
- Right: 1, then 2 at 7 to 14, then 4 at 17 to 58 with the note "(Citrullus Lanatus)". The program gives those verdicts for "Watermelon" and for "Wa-⏎termelon". Rule 13 of NOTES.md says that a known name is still recognized when it's broken, and README.md says that this holds "in the second scan too".
- Got: 1, and one unknown entry at 7 to 58.
- The same happens after a period, in "Aqua, Coconut. Water-⏎melon (Citrullus Lanatus) Seed Oil". In "Aqua, Coconut [+/- Water-⏎melon (Citrullus Lanatus) Seed Oil]" the flag is lost too.

**2. A known name turns into a mix of two other ingredients, if its broken word's pieces are both in one of them.**
- Dictionary: Aqua 1, Lemon 2, Tea Tree Oil 3, Lemon Teatree Oil 4.
- Label: "Aqua, Lemon¹ Tea-⏎tree Oil", with "-" or a soft hyphen.
- Right: 1, and then 4 with the note "¹", by rule 13 again, and since the longest name wins. The program finds 4 in "Lemon¹ Teatree Oil", "Lemon¹ Teat-⏎ree Oil" and "Lemon Tea-⏎tree Oil".
- Got: 1, and then a mix of 2 and 3.

### For the owner to decide
README.md or NOTES.md allows each of these, but each could hurt a user. The likeliest come first.
1. **In a label that's one to a line, a broken word's last piece passes for an ingredient.** "Aqua⏎Phenoxy-⏎ethanol⏎Parfum" has an unknown "Phenoxy" and then Ethanol, and "Ingredients: Di-⏎methicone" has Methicone. Nothing is joined in "Aqua / Phenoxy-⏎ethanol / Parfum" either. The ticket's "must hold" makes no exception for these labels, so this is a bug unless rule 8 comes first.
2. **A broken common name in brackets adds an ingredient that isn't there.** "Aqua, Lonicera Japonica (Honey-⏎suckle) Flower Extract" mixes the extract with Honey, and "Aqua, Citrullus Lanatus (Water-⏎melon) Fruit Extract" mixes it with Aqua. Unbroken, each is one ingredient with a note. A soft hyphen does the same, though it can't be a name's own.
3. **A broken "May con-⏎tain" can now lose its flags with no sign.** README.md's example adds "May contain" as a heading and skips it. With that dictionary, "Aqua. May con-⏎tain: Mica, Zinc Oxide" has no unknown entry and no flag, so both pigments look certain. The ticket says that it needn't be a mark, but it's now recognized as the heading. In "Aqua, May contain-⏎Mica, Zinc Oxide", Mica isn't flagged.
4. **A hyphen between two names, at a line's end, hides a broken name beside it.** With both names known as one ingredient, "Aqua, Tita-⏎nium Dioxide-⏎CI 77891" has an unknown entry. Either break alone is fine.
5. **The older limits still give a wrong answer with no warning,** as README.md or NOTES.md says:
   - "Lanolin. Alcohol" and "Lanolin [+/- Alcohol]" are Lanolin Alcohol, and so are the last two lines of "Aqua - 70%⏎Lanolin⏎Alcohol".
   - "(±)-Limonene, Aqua, Mica" flags all three, and "Peut contenir: Mica" flags nothing.
   - "(-)-Limonene" is (+)-Limonene, "Retinol .5%" is Retinol 5%, "Ceramide 3-5%" is Ceramide 3, and "Ⓐⓠⓤⓐ" is dropped.

## 2027-01-09, a second look
This looked where the review above didn't: at scans, changes to the dictionary, memory, and ordinary text that resembles a name. It used a small caller of the public calls, with the package added as README.md says.

**Tried:**
- A separate model in Python, written to the rules in README.md, NOTES.md and the tickets. It agreed on 9 million adds, gets and removes, and on the scans and entries of about 390,000 labels with no broken word. The runs had dictionaries that were filled, emptied and copied, phrases of up to 520 words, words of up to 200 letters, and six scripts.
- 45,000 labels read whole and then broken, after most of the dictionary was removed, with long words, four scripts and names that have commas. No piece was a word of the dictionary, and all agreed.
- The times of 13 awkward dictionaries, such as 400,000 CI numbers or orderings of the same words, and of 16 awkward labels. None grew much faster than its size.
- README.md's example, the demo, the benchmark and the figures for memory, which all hold. About 140 labels by hand.

### Bugs
No new one was found, and nothing panicked. The two above are still open.

### For the owner to decide
The rules allow each of these, and none is in the list above. The likeliest come first. Each assumes that the dictionary has the names that the answer gives.
1. **A name may end partway into a bracket, so a remark changes the ingredient.** "Lanolin (alcohol free)" is Lanolin Alcohol, "Rose (water soluble)" is Rose Water, and "Ceramide (1,000 ppm)" is Ceramide 1. Each is one ingredient with the bracket as a note, and nothing says that the verdict used a word of that note. README.md warns only that the verdict ignores a note.
2. **A "+/-" can turn off the rule for one to a line,** since it ends in a dash and has a space after it. "Lanolin⏎Alcohol⏎May contain +/- Mica" has Lanolin Alcohol with no warning, and "Aqua⏎Glycerin⏎Talc [+/- Mica]" has one mixed entry for all three lines. With "+/- Mica" on a line of its own, the rule stays on. A line with "C.I. 77491" or "St. John's Wort" turns it off too.
3. **A footnote in plain digits still finishes a name, and so do some amounts.** "Ceramide [1]" is Ceramide 1. "Ceramide (3)", "Ceramide*3", the Turkish "Ceramide %3" and a wrapped "Aqua, Ceramide 3⏎%" are Ceramide 3. None has a note. README.md says that an amount or a footnote isn't a plain number, and its list of exceptions has none of these.
4. **The flag runs on past the brackets that hold its mark.** In "Aqua, Parfum (may contain Limonene), Glycerin, Urea", Glycerin and Urea are flagged, though they're surely in the product. So is all of the second list in "Shade 1: Talc [+/- Mica]. Shade 2: Aqua, Talc". The other way round, a line break or a zero-width space after the slash of "+/-" loses every flag, with no unknown entry to show it.
5. **What a label rules out is read as an ingredient.** "Aqua. Free from: Talc, Alcohol, Parfum" gives all three as certain, after one unknown entry. "Parfum (alcohol-free)" mixes Parfum and Alcohol.
6. **An ampersand, a plus or a slash merges two ingredients into a third.** "Lanolin & Alcohol", "Lanolin + Alcohol" and "Lanolin/Alcohol" are each Lanolin Alcohol with no warning, though "Lanolin (and) Alcohol" is mixed.
7. **A "<" is lost from an amount.** "Retinol <1%" is the name Retinol 1%, and the note of "Urea <1%" is just "1%".
8. **README.md's example can drop unknown words.** It skips a heading along with its notes, and in "Ingredients: [Moon Dust], Aqua" the bracket is a note of the heading.
