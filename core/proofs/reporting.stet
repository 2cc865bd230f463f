// Proves that rules leave a report's usual parts alone.

part of consensus

internal proof fn same_report<Item: Owned + Copy>(
  evidence: Study<Item>,
  obeyed: Rules,
  demanded: Demands<Item>,
  options: Options,
) {
  require demands.means_the_same(obeyed, demanded, evidence.items)
  claim if report(evidence, Rules {}, options) returns usual
      and report(evidence, obeyed, options) returns found {
    found.usual_disagreements == usual.disagreements
      and (found.disagreements <= 0 or identical(found.camps, usual.camps))
      and (not obeys(usual.groups, demanded) or identical(found, usual))
  }

  if report(evidence, Rules {}, options) returns usual
      and report(evidence, obeyed, options) returns found
      and obeys(usual.groups, demanded) {
    hands = evidence.sortings.map(sorting => Hand(sorting))
    best = search.best_grouping(hands, evidence.items.size)
    free = fitting.best_grouping(hands, Rules {}, best)
    fitted = fitting.best_grouping(hands, obeyed, best)
    prove identical(free, best)
    prove is_complete(best.grouping) and stands_for(best.grouping, usual.groups, evidence.items)

    // The usual grouping obeys the rules, so neither call searches again.
    prove obeyed.are_obeyed(best.grouping)
    prove identical(fitted, free)

    // The same grouping has the same description.
    prove identical(
      naming.piles(fitted.grouping, evidence.items),
      naming.piles(free.grouping, evidence.items),
    )
    prove found.disagreements == fitted.disagreements and usual.disagreements == free.disagreements

    // So each part of the two reports is the same. The search is unsteady without these steps.
    prove identical(found.groups, usual.groups)
    divided = firmness.divide(hands, free.grouping, evidence.items, options.firm_percent)
    again = firmness.divide(hands, fitted.grouping, evidence.items, options.firm_percent)

    // Equal groupings have equal cores and wavering items.
    prove identical(again, divided)
    prove identical(usual.cores, divided.0) and identical(usual.wavering, divided.1)
    prove identical(found.cores, again.0) and identical(found.wavering, again.1)

    // The camps and the evidence never depended on the rules.
    prove identical(found.camps, usual.camps) and identical(found.evidence, usual.evidence)
  }
}

internal proof fn no_worse_report<Item: Owned + Copy>(
  evidence: Study<Item>,
  limit: Rules,
  obeyed: Rules,
  demanded: Demands<Item>,
  options: Options,
) {
  require demands.means_the_same(obeyed, demanded, evidence.items)
  require identical(limit, Rules { max_groups: obeyed.max_groups })
  claim if report(evidence, limit, options) returns limited
      and report(evidence, obeyed, options) returns found
      and obeys(limited.groups, demanded) {
    found.disagreements <= limited.disagreements
  }

  if report(evidence, limit, options) returns limited
      and report(evidence, obeyed, options) returns found
      and obeys(limited.groups, demanded) {
    hands = evidence.sortings.map(sorting => Hand(sorting))
    best = search.best_grouping(hands, evidence.items.size)
    within = fitting.best_grouping(hands, limit, best)
    fitted = fitting.best_grouping(hands, obeyed, best)
    prove is_complete(within.grouping)
      and stands_for(within.grouping, limited.groups, evidence.items)
    prove obeyed.are_obeyed(within.grouping)
    prove found.disagreements == fitted.disagreements
      and limited.disagreements == within.disagreements
  }
}
