# Reviews

## 2027-01-08, of 19bc27e
One bug, of speed. I saw no wrong answer and no panic. "3 × ab|c" means three sorters who each made the piles {a, b} and {c}, and omitted the rest.

### Bug: small piles that overlap in a chain take minutes
**Input.** Call `combine`, with the usual options, on three runs over the items 0 to 99,999. Two label item i with `i / 5`, and the third with `(i + 3) / 5`. Clustering points along a line, or cutting a recording into segments, gives runs like these.

```stet
fn run(name: Str, shift: Int) -> Sorting<Int> {
  consensus.from_labels(name, List.filled_by(100_000, i => (i, (i + shift) / 5)))
}

fn main() { _ = consensus.combine([run("A", 0), run("B", 0), run("C", 3)]) }
```

**The right answer** is the piles of A and B, in about a second. With a shift of 2 in place of 3, that takes 0.3 s, and README.md gives 7 s for twenty sortings of as many items. It isn't one of README.md's three slow kinds of study: no pile has over five items, no item wavers, and there are no camps or demands.

**The program** gave those groups after 214 s. It took 11 s for 25,000 items, and 48 s for 50,000.

Other such studies are slow too:
- Twenty runs that label i with `(i + shift) / 10`, with the shifts 0 1 2 2 3 4 4 4 4 5 6 6 6 7 7 8 8 8 9 9, took 13 s for 10,000 items and almost 16 minutes for 100,000. Numbering the items at random didn't help, at 25,000.
- Of 60 such studies of 6,000 items with random shifts, five took 3.5 to 8 s, and the rest about 0.5 s.

### For the owner to decide
1. **One pair can make a firm core of two sets.** 20 × abc, 20 × def and 1 × ad give one core, abcdef, on one sorter's word. 20 × abcdefghi, 20 × abcdefghj and 30 × i|j give one core too, though i and j were apart 30 times in 30. Both follow from pooling an item's pairs, which you settled. But a core carries no tally, so only `pair` shows how little it rests on.
2. **Turkish capitals split a heading.** "IŞIK", "Işık" and "ışık" are three headings with one sorter each, and "İçecek" isn't "içecek". Unicode's default rules do that, and a cure would need to know the language. In the other direction, German "Maße" and "Masse" are one heading.
3. **`headings` accepts another study's sortings,** and counts them without a warning, as NOTES.md says. A caller who drops some sorters before combining, but passes them all to `headings`, gets their names counted.
4. **With two even splits, only one side of each is a camp.** 5 × abc|def and 5 × ad|be|cf give two camps. Add 5 × ghi|jkl and 5 × gj|hk|il, and the sides that the consensus follows are in none. NOTES.md allows that, but README.md says that in an even split both sides are camps.
5. **Two costs that README.md doesn't give.** A limit well under a thousand can be slow: twenty equal sortings of 50,000 pairs took 42 s with a limit of 500. And memory grows with the sorters times the whole deck: 2,000 sorters, with 50 items each from 63,000, took 1.4 GB.

### What I tried
- About 32,000 random studies of up to 30 items, with omissions, ties, demands and odd options, against a model of my own. Cores, homes, second homes, parts that nobody mixed, and headings with their spelling and order all agreed with it.
- 336 shared-out decks of up to 1,000 items, built from known piles, with demands and without. The groups were never worse than those piles, and there were no false camps.
- Even and three-way splits, separate decks, lumpers and splitters, sortings of one item, and names in several alphabets or with odd spaces.
- About 100 timed studies of up to 100,000 items or 2,000 sorters, changing the limit, the ties, the items kept apart or the options.
