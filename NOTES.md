# Notes

## Open questions
None.

## Rules that must always hold
1. No order changes my result, my headings or a refusal, whether it's that of the sortings, their piles, my demands or the items in any of those. Piles' names decide only the headings, and sorters' names decide nothing.
2. An item that a sorter left out counts as neither agreement nor disagreement. So a sorting that omitted an item, or all of a group, doesn't change that group's weight for the item.
3. The groups disagree with the sortings no more than any complete sorting that obeys my demands, if I made any.
4. Every item that anyone sorted is in exactly one group, and is either in one core or wavering.
5. An item is only called firm if the sorters really kept it with its core.
6. When everyone sorted every item, a second home is the other group with the highest share.
7. Nobody is put in a camp whose view they don't share. Sorters who all agree have no camps, even if only the search with demands found the groups that they agree on.
8. The groups obey every demand. Demands on sorted items are refused only if no grouping could obey them.
9. A demand isn't a vote. Disagreements and all tallies count the sortings alone, so a tie makes nothing firm.
10. If the groups for a limit alone obey my other demands, or would once one item is moved, adding those demands gives groups at least as good as those. With no limit, that goes for the usual groups.
11. A suggested heading's number is exactly how many sorters gave that name to a pile that matches the group.

## Other rules

### Groups and demands
- Items are compared exactly, so "Fig" and "fig" are two items.
- Empty piles are ignored. A sorting of fewer than two items adds its item, but isn't counted as a sorter, except toward a heading.
- Of two groupings that are equally good, the search prefers the one that joins more. Other ties depend on the items' order, so renaming an item can change them.
- Parts of a group that no sorter ever mixed are returned as separate groups, unless they're tied or the limit leaves no room. They're never one core.
- Naming an item twice in a demand is the same as naming it once, and an empty tie is ignored.
- If a refusal of demands could name several items, it names the first in the items' order. Of several pairs that are both tied and kept apart, it names the one whose later item comes first.

### Cores and homes
- Some items *drift* if they were with another group of at least their size more than 100 − `firm_percent` percent of the time.
- A group's one largest firm set is a core. Any other is a core unless it drifts as a whole.
- An item that's a group by itself is firm if it had a pile to itself `firm_percent` of the time, and doesn't drift. It wavers if it was never compared. An item that everyone left alone also wavers if a demand puts it with others.
- A second home is the other group with the greatest *weight*. That's the share in the item's tally with it, times n / (n + 5), where n sortings included both the item and some member of the group. So 9 times in 20 beats 1 time in 2. Weights are compared exactly. Of equal ones, the group with more comparisons wins, and then the earlier group. The tallies that I get are the plain counts.
- An item that nobody put with anything outside its own group has no second home. A second home can be a group that a demand bars the item from, and a demand can give it a home that it was never with.

### Camps
Here the consensus is the usual groups, and a camp's *view* is its own groups. The rules use these terms.
- The *moves* between two groupings are the fewest items that have to change piles to turn one into the other, of the items that both include.
- A sorter's *lead* is how many moves nearer they are to a view than to the consensus. Their *saving* is one less than that.
- A view's *cost* is the moves between it and the consensus. A sorter's *gap* is the same, on just their own items.
- A sorter *holds* a view if their lead is at least two, and over half of their gap. So a difference over one item makes no camp.
- A *bystander* omitted the items on which a view differs from the consensus, so that their gap is at most a tenth of someone else's.

Every camp meets these rules.
1. Each member holds its view, and disputes fewer pairs with it than with the consensus.
2. The members' savings add up to more than the view's cost.
3. The members are linked by allies. Two sorters are allies if, on the items that both sorted, each disputes fewer pairs with the view than with the consensus.
4. If most sorters, apart from bystanders, side with the view of the most alike majority, the camp also meets rules 1 and 2 with that in place of the consensus. To side with it is to have a lead that's over half of one's gap once two is added for a slip, and to be at most a third of one's items in moves from it. In that view, items that the majority omitted go where the rest put them.

Camps are sought in *blocs*, which are made by joining the most alike sorters first, so that each bloc has two halves. Those that a camp leaves behind in a bloc are tried again without it.
- A bloc leads to an ordinary camp if its halves disagree with each other at most three quarters as often as with everyone else.
- Any other bloc may lead to a *faint* camp, if its halves dispute the consensus on the same pairs more often than they do with everyone else. The difference has to be a twentieth of how often they disagree with everyone else. Any sorter who holds the bloc's view may then be a member.
- If the only camp is exactly half of the sorters, apart from bystanders, the other half may be a camp too. For that one, the first camp's view takes the place of the consensus.

A faint camp meets these rules as well, against the consensus and against any majority's view in rule 4.
1. Each member has a lead of at least six, and is at most a quarter of their items in moves from the view.
2. The members' savings exceed twice the view's cost by over ten.
3. At least as many sorters hold the consensus against the view as have a lead of two or more.

### Headings
- A pile with no name or a blank one suggests nothing. One name may be suggested for several groups, and a group may have none. An item that's in no group still counts toward its pile's size.
- Tabs and no-break spaces are spaces, and so are U+200B, U+200E, U+200F, U+2060 and U+FEFF. A heading is shown without those at its ends. "Straße" is "STRASSE", but accents and spaces inside a name still count.
- An accented letter may be typed as one character or two. Those are one spelling, which is shown as it's most often typed.
- The commonest spelling is counted among the piles that match the heading's own group, so two groups may spell one name differently.
- Ties go to the first in character order. For names that as many sorters gave, that ignores capitals. For spellings, "Fruit" beats "fruit", and an accented letter is one character, however it was typed. For two ways to type a spelling, it goes by the characters as typed.
