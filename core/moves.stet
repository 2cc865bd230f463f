// Measures how far apart two groupings are, in items that have to change piles.
//
// The items that stay are those in piles that are matched with each other, so this is the
// assignment problem. Matching the largest overlaps first would overcount. The graph package's
// solver wants a table of every two piles, and most of those share nothing.

// The fewest of some items that have to move, to turn one grouping into the other. Those that
// either omits don't count.
pub fn between(a: [Size?], b: [Size?], among: [Size]) -> Int {
  var overlaps = List<Map<Size, Int>>(), shared = 0, first_spare = 0
  for item in among {
    if a[item] is some(pile_a) and b[item] is some(pile_b) {
      while overlaps.size <= pile_a { overlaps.push(Map()) }
      overlaps[pile_a].increment(pile_b)
      first_spare = max(first_spare, pile_b + 1)
      shared += 1
    }
  }

  // Each of a's piles has a spare partner, which stands for leaving it unmatched.
  for pile in 0..overlaps.size {
    if not overlaps[pile].is_empty() { overlaps[pile][first_spare + pile] = 0 }
  }

  var matching = Matching(overlaps, first_spare + overlaps.size)
  for pile in 0..overlaps.size { matching.add(pile) }
  shared - matching.staying()
}

// The Hungarian method. A pile gains its overlap with a partner, less that partner's price. Each
// pile has a partner that gains it the most, and a free partner has no price, so no other matching
// of the same piles keeps more items.
type Matching {
  overlaps: [Map<Size, Int>],  // By pile and partner.
  holders: List<Size?>,        // By partner.
  prices: List<Int>,           // By partner.
}

fn Matching.new(overlaps: [Map<Size, Int>], partner_count: Size) -> Matching {
  Matching {
    overlaps,
    holders: List<Size?>.filled(partner_count, none),
    prices: List.filled(partner_count, 0),
  }
}

// The end of a chain in which a new pile takes a partner, whose holder takes another, and so on.
// `loss` is how much less they gain than with their best partners.
type Chain { partner: Size, previous: Size?, loss: Int, length: Int, is_free: Bool }

// Without these ways of breaking a tie, thousands of small piles would take minutes.
fn is_better(a: Chain, b: Chain) -> Bool {
  (a.loss, not a.is_free, a.length) < (b.loss, not b.is_free, b.length)
}

// Matches one more pile, by the chain to a free partner that loses the least.
fn Matching.add(edit self, pile: Size) {
  if @overlaps[pile].is_empty() { return }
  var waiting = Heap<Chain>(), reached = Map<Size, Chain>()
  @offer_partners(pile, none, edit waiting)
  loop {
    chain = waiting.pop(is_better) else panic("a new pile's spare partner is free")
    if reached.has(chain.partner) { continue }
    reached[chain.partner] = chain
    if @holders[chain.partner] is some(holder) {
      @offer_partners(holder, chain, edit waiting)
      continue
    }

    for partner, earlier in reached { @prices[partner] += chain.loss - earlier.loss }
    var partner = chain.partner
    while reached[partner].previous is some(previous) {
      @holders[partner] = @holders[previous]
      partner = previous
    }

    @holders[partner] = pile
    return
  }
}

fn Matching.offer_partners(self, pile: Size, so_far: Chain?, edit waiting: Heap<Chain>) {
  var best = 0
  for partner, overlap in @overlaps[pile] { best = max(best, overlap - @prices[partner]) }
  for partner, overlap in @overlaps[pile] {
    chain = Chain {
      partner,
      previous: so_far?.partner,
      loss: (so_far?.loss else 0) + best - (overlap - @prices[partner]),
      length: (so_far?.length else 0) + 1,
      is_free: @holders[partner] is none,
    }

    waiting.push(chain, is_better)
  }
}

fn Matching.staying(self) -> Int {
  var total = 0
  for partner, holder in @holders {
    if holder is some(pile) { total += @overlaps[pile][partner] }
  }

  total
}
