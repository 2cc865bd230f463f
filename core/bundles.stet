// Joins a study's items into bundles, so that a search can only move each one as a whole.

import ./board { Board }
import ./grouping { Grouping }
import ./panel { Panel }
import ./rules { Rules }

// A panel and rules in which each item stands for a bundle of the study's items.
pub type Bundles {
  pub readonly panel: Panel,
  pub readonly rules: Rules,
  pub readonly members: List<List<Size>>,  // By bundle.
  bundle_of: List<Size>,                   // By item.
}

// Each pile of `bundling` moves as one, so each tie has to be within a pile, and no pile can have
// two items that are kept apart.
pub fn Bundles.new(panel: Panel, rules: Rules, bundling: [Size?]) -> Bundles {
  members = grouping.piles(bundling)
  bundle_of = grouping.renumbered(bundling).map(place => place else panic("each item is bundled"))
  apart = rules.apart.map(item => bundle_of[item]).sorted()
  Bundles {
    panel: panel.bundled(members),
    rules: Rules { max_groups: rules.max_groups, apart },
    members,
    bundle_of,
  }
}

// Turns a board of these bundles back into a grouping of the study's items.
pub fn Bundles.unbundled(self, board: Board) -> Grouping {
  @bundle_of.map(bundle => board.group_of[bundle])
}
