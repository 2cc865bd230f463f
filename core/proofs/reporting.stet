// Proves that rules leave a report's usual parts alone.

part of consensus

internal proof fn same_report<Item: Owned + Copy>(
  evidence: Study<Item>,
  obeyed: Rules,
  demanded: Demands<Item>,
  options: Options,
) {
  require demands.means_the_same(obeyed, demanded, evidence.items)
  claim if report(evidence, Rules {}, options) returns usual
      and report(evidence, obeyed, options) returns found {
    found.usual_disagreements == usual.disagreements
      and (found.disagreements <= 0 or identical(found.camps, usual.camps))
      and (not obeys(usual.groups, demanded) or identical(found, usual))
  }

  if report(evidence, Rules {}, options) returns usual
      and report(evidence, obeyed, options) returns found
      and obeys(usual.groups, demanded) {
    hands = evidence.sortings.map(sorting => Hand(sorting))
    best = search.best_grouping(hands, evidence.items.size)
    free = fitting.best_grouping(hands, Rules {}, best)
    fitted = fitting.best_grouping(hands, obeyed, best)
    prove identical(free, best)
    prove is_complete(best.grouping) and stands_for(best.grouping, usual.groups, evidence.items)

    // The usual grouping obeys the rules, so neither call searches again.
    prove obeyed.are_obeyed(best.grouping)
    prove identical(fitted, free)

    // The same grouping has the same description.
    prove identical(
      naming.piles(fitted.grouping, evidence.items),
      naming.piles(free.grouping, evidence.items),
    )
    prove found.disagreements == fitted.disagreements and usual.disagreements == free.disagreements
  }
}
