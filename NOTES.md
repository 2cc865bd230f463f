# Notes

## Open questions
- SPEC.md doesn't say how firm a core is, or how different a camp is. The package has to choose.

## Rules that must always hold
1. Renaming piles, or giving the sortings in another order, never changes my result.
2. An item that a sorter left out counts as neither agreement nor disagreement.
3. When everyone sorted every item, the consensus disagrees with them no more than the best single sorting does.
4. Every item that anyone sorted is in exactly one group, and is either in one core or wavering.
5. An item is only called firm if the sorters really kept it with its core.
6. Nobody is put in a camp whose view they don't share, and sorters who all agree have no camps.
