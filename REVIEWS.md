# Reviews

## 2027-01-08, of 163fc54
A second look at the same code, where the review below didn't look. I found one more bug, of speed, and saw no wrong count and no panic. The bug below hasn't been fixed.

### Bug: one omitted item makes a study with a large pile take minutes
**Input.** Call `combine` on three runs over the items 0 to 99,999. A and B make piles of four, and C puts everything in one pile, as a clustering run with too loose a setting does. B omits the last item.

```stet
fn run(name: Str, items: Size, pile_size: Int) -> Sorting<Int> {
  consensus.from_labels(name, List.filled_by(items, i => (i, i / pile_size)))
}

fn main() {
  _ = consensus.combine([run("A", 100_000, 4), run("B", 99_999, 4), run("C", 100_000, 100_000)])
}
```

**The right answer** is A's piles, in about a second. If B has all 100,000 items, that takes 0.4 s. README.md says that a few large piles are cheap "if few items are omitted", and here one item is omitted, once. No item wavers, and there are no camps or demands.

**The program** gave 25,000 groups, with the disagreements of A's piles, after 130 s. It took 9 s for 25,000 items, and 34 s for 50,000.

One extra item does the same in a larger study. Take 19 runs that label item i with `i / 4`, and add the item 100,000 to the first pile of just one of them:
- If a twentieth run has one pile of the items 0 to 99,999, it took 382 s.
- If that run labels i with `i / 20_000`, it took 77 s, and 2 s without the extra item.

### For the owner to decide
1. **A plain camp is missed if the sorters are a little careless, however many items show it.** Twenty sorters put item i in pile `i % 6`, but six of them merge the first two piles. Everyone puts a tenth of the items in a random pile. With 2,000 items, 18 of 20 such studies had no camp, and the other two found three of the six. With 60 items, 8 of 100 had a camp of six, 82 a smaller one and 10 none. README.md calls camps a rule of thumb, but says that they're usually right at that size and noise, and these six differ on a whole pile. Camps with a wholly different view were always found.
2. **On hundreds of items, a limit with one more demand can merge the wrong groups.** Ten sorters make piles of 90, 120, 150, 150, 120, 30 and 90 items, numbered in that order from 0, and four of them merge the two of 150. A limit of 5 merges those two, for 162,000 disagreements. Keep the items 210 and 360 apart as well, and moving one of them to the first group would give 164,090. The program gave 207,000, and merged only piles that nobody mixed. A limit with one tie was 35% worse than such a move, on 6,600 items. README.md says that the search may miss the very best, but not by how much. These were rare: 9 of 900 such studies with two items kept apart were over 2% worse, and none of 900 with piles of at most 60.
3. **Thousands of ties across groups take minutes.** Twenty sortings of 100,000 items in 20 piles, with a twentieth misplaced, took 17 s with 1,000 ties of two random items, and 161 s with 10,000. The tied items waver, so this may be README.md's first slow kind, but that doesn't mention ties. Keeping 5,000 of 10,000 items apart, from ten piles, took 82 s.
4. **Characters that can't be seen affect headings.** A name that's only a zero-width space is suggested, and looks blank. "Fruit" with one, or with a byte-order mark, is a heading apart from "Fruit". And the two ways to type é count as two spellings, so "Café" twice each way loses to "café" three times.

### What I tried
- The package as a user gets it, by `stet add` in a new project. README.md's three examples print what it shows.
- About 110 timed studies of up to a million items or 5,000 sorters: nested and drifting runs, cuts of a line, tiles, sliding windows, lumpers, one rare item, and thousands of ties or items kept apart.
- Headings for 20 sortings of 100,000 Texts, with names in four languages. The slowest took 1.8 s.
- 52 sparse studies of up to 20,000 items, built from known piles, with demands and without. The groups were never worse than those piles.
- 1,200 random studies against the same with stricter demands, which were at most 4% better. Their `disagreements` matched my own count. 600 sets of separate decks, combined at once and one by one, where the decks that suffered most gained a few disagreements.
- About 4,000 studies of 60 items with planted camps. Nobody from the majority was ever in a camp.
- The largest and smallest Ints as items, the largest limit, and blank Texts as items.

## 2027-01-08, of 19bc27e
One bug, of speed. I saw no wrong answer and no panic. "3 × ab|c" means three sorters who each made the piles {a, b} and {c}, and omitted the rest.

### Bug: small piles that overlap in a chain take minutes
**Input.** Call `combine`, with the usual options, on three runs over the items 0 to 99,999. Two label item i with `i / 5`, and the third with `(i + 3) / 5`. Clustering points along a line, or cutting a recording into segments, gives runs like these.

```stet
fn run(name: Str, shift: Int) -> Sorting<Int> {
  consensus.from_labels(name, List.filled_by(100_000, i => (i, (i + shift) / 5)))
}

fn main() { _ = consensus.combine([run("A", 0), run("B", 0), run("C", 3)]) }
```

**The right answer** is the piles of A and B, in about a second. With a shift of 2 in place of 3, that takes 0.3 s, and README.md gives 7 s for twenty sortings of as many items. It isn't one of README.md's three slow kinds of study: no pile has over five items, no item wavers, and there are no camps or demands.

**The program** gave those groups after 214 s. It took 11 s for 25,000 items, and 48 s for 50,000.

Other such studies are slow too:
- Twenty runs that label i with `(i + shift) / 10`, with the shifts 0 1 2 2 3 4 4 4 4 5 6 6 6 7 7 8 8 8 9 9, took 13 s for 10,000 items and almost 16 minutes for 100,000. Numbering the items at random didn't help, at 25,000.
- Of 60 such studies of 6,000 items with random shifts, five took 3.5 to 8 s, and the rest about 0.5 s.

### For the owner to decide
1. **One pair can make a firm core of two sets.** 20 × abc, 20 × def and 1 × ad give one core, abcdef, on one sorter's word. 20 × abcdefghi, 20 × abcdefghj and 30 × i|j give one core too, though i and j were apart 30 times in 30. Both follow from pooling an item's pairs, which you settled. But a core carries no tally, so only `pair` shows how little it rests on.
2. **Turkish capitals split a heading.** "IŞIK", "Işık" and "ışık" are three headings with one sorter each, and "İçecek" isn't "içecek". Unicode's default rules do that, and a cure would need to know the language. In the other direction, German "Maße" and "Masse" are one heading.
3. **`headings` accepts another study's sortings,** and counts them without a warning, as NOTES.md says. A caller who drops some sorters before combining, but passes them all to `headings`, gets their names counted.
4. **With two even splits, only one side of each is a camp.** 5 × abc|def and 5 × ad|be|cf give two camps. Add 5 × ghi|jkl and 5 × gj|hk|il, and the sides that the consensus follows are in none. NOTES.md allows that, but README.md says that in an even split both sides are camps.
5. **Two costs that README.md doesn't give.** A limit well under a thousand can be slow: twenty equal sortings of 50,000 pairs took 42 s with a limit of 500. And memory grows with the sorters times the whole deck: 2,000 sorters, with 50 items each from 63,000, took 1.4 GB.

### What I tried
- About 32,000 random studies of up to 30 items, with omissions, ties, demands and odd options, against a model of my own. Cores, homes, second homes, parts that nobody mixed, and headings with their spelling and order all agreed with it.
- 336 shared-out decks of up to 1,000 items, built from known piles, with demands and without. The groups were never worse than those piles, and there were no false camps.
- Even and three-way splits, separate decks, lumpers and splitters, sortings of one item, and names in several alphabets or with odd spaces.
- About 100 timed studies of up to 100,000 items or 2,000 sorters, changing the limit, the ties, the items kept apart or the options.
