# Notes

## Open questions
None.

## Rules that must always hold
1. Renaming piles, or giving the sortings, their piles or their items in another order, never changes my result, or whether it's refused. Nor does the order of my demands, or of the items in one. Piles' names decide only the suggested headings, which no order changes either.
2. An item that a sorter left out counts as neither agreement nor disagreement.
3. The groups disagree with the sortings no more than any complete sorting that obeys my demands. With no demands, that's any complete sorting.
4. Every item that anyone sorted is in exactly one group, and is either in one core or wavering.
5. An item is only called firm if the sorters really kept it with its core.
6. Nobody is put in a camp whose view they don't share, and sorters who all agree have no camps.
7. When everyone sorted every item, a second home is the other group with the highest share.
8. A sorting that omitted an item, or all of a group, neither raises nor lowers that group's weight for the item.
9. The groups obey every demand. Demands on sorted items are refused only if no grouping could obey them.
10. A demand isn't a vote. Disagreements and all tallies count the sortings alone.
11. A suggested heading's number is exactly how many sorters gave that name to a pile that matches the group.
12. If the groups for a limit alone obey my other demands, or would once one item is moved, adding those demands gives groups at least as good as those. With no limit, that goes for the usual groups.

## Other rules
- Items are compared exactly, so "Fig" and "fig" are two items.
- Empty piles are ignored. A sorting of fewer than two items adds its item, but isn't counted as a sorter, except toward a heading.
- Of two groupings that are equally good, the search prefers the one that joins more. Other ties depend on the items' order, so renaming an item can change them. Sorters' names decide nothing.
- Parts of a group that no sorter ever mixed are returned as separate groups, unless they're tied or the limit leaves no room. They're never one core.
- Naming an item twice in a demand is the same as naming it once, and an empty tie is ignored.
- If a refusal of demands could name several items, it names the first in the items' order. Of several pairs that are both tied and kept apart, it names the one whose later item comes first.
- Cores, wavering items and homes follow the rules below for the groups that are returned. So an item that everyone left alone wavers if a demand puts it with others.
- Camps are the usual ones, so in their rules below, the consensus is the usual groups. Rule 6 comes first, though: if the groups have no disagreements there are no camps, even if the usual search missed those groups and had some.
- An item that's a group by itself is firm if it had a pile to itself `firm_percent` of the time, and doesn't drift, as the next rule defines that. One that was never compared wavers, and has no second home.
- A group's one largest firm set is a core. Any other is a core unless it drifts as a whole, by being with some other group of at least its size more than 100 − `firm_percent` percent of the time.
- Camps are sought by joining the most alike sorters first. The last two parts to be joined have to disagree with each other at most three quarters as often as with everyone else. Those that a camp leaves behind are tried again without it.
- Parts that disagree more than that may still lead to a faint camp, if they dispute the consensus on the same pairs more often than they do with everyone else, by a twentieth of how often they disagree with everyone else. Any sorter who holds their view may then be a member.
- A faint camp has to meet the rules below, and more. Each member is at least six moved items nearer to its groups than to the consensus, and differs from them in at most a quarter of their items. The members' savings, less one each, exceed twice the moves between the two by over ten. And at least as many sorters hold the consensus against it, as a camp's member would, as are two or more moves nearer to it.
- Each member of a camp disputes fewer pairs with its groups than with the consensus, and is at least two moved items nearer to them. That saving also has to be over half of the moves between the two groupings, on the member's own items. The members' savings, less one each, have to exceed all of the moves between the two. Moves are the fewest items that have to change piles, of those that both include.
- A camp also has to differ in the same way from the view of the most alike majority, if most sorters side with that, apart from bystanders. To side with it is to go over halfway to it from the consensus, give or take one misplaced item, and to differ from it in at most a third of one's items. In that view, items that the majority omitted go where the rest put them.
- If the only camp is exactly half of the sorters, apart from bystanders, the other half is held against it in place of the consensus, and may be a camp too.
- A bystander omitted the items on which a view differs from the consensus. On their items, the two are at most a tenth as many moves apart as on someone else's.
- A camp's members are linked by allies. Two sorters are allies if, on the items that both sorted, each disputes fewer pairs with the camp's groups than with the consensus.
- Names are compared by Unicode's rules. Tabs and no-break spaces are spaces, and so are U+200B, U+200E, U+200F, U+2060 and U+FEFF. "Straße" is "STRASSE", and an accented letter may be typed as one character or two. Accents and spaces inside a name still count.
- A heading's commonest spelling is counted among the piles that match its own group, so two groups may spell one name differently. The two ways to type an accented letter are one spelling, which is shown as it's most often typed.
- Of two names that as many sorters gave, the first in character order comes first, ignoring capitals. Of two equally common spellings, the first in character order is shown, so "Fruit" beats "fruit". For that, an accented letter is one character, however it was typed. Of two equally common ways to type a spelling, the first in character order is shown too.
- Headings count the sortings that I pass for them, even if those aren't the ones that were combined. An item that's in no group still counts toward its pile's size.
