// Looks for good prices. If a visit could be made in part, keeping the most earlier visits would be
// a linear program, and this solves that roughly, by the method of multipliers. Each visit in turn
// takes a larger or smaller share as it's profitable, and then what's overbooked gets dearer.
import ./fair { Earlier, Fair, Visit }
import ./prices { Prices }
import ./sharing
import ./shortage { Limit }

// How far a price moves for each review that's overbooked, if keeping a visit earns 1.
const stiffness = 0.5

// Most visits are far from profitable, so a round looks at them once, and at the rest this often.
const passes_per_round = 16
const margin = 0.1

// The work of setting up, for each possible visit.
pub const offer_work = 60

// A limit, or a project's reviews. Only a project's price can go below 0.
type Good { capacity: F64, lowest_price: F64 = 0.0, price: F64 = 0.0, booked: F64 = 0.0 }

fn Good.next_price(self) -> F64 {
  max(@price + stiffness * (@booked - @capacity), @lowest_price)
}

// Its goods are at `first..end` in the market's `uses`.
type Offer {
  reward: F64,
  first: Size,
  end: Size,
  share: F64 = 0.0,
  low: F64 = 0.0,
  high: F64 = 1.0,
}

pub type Market {
  pub readonly visits: List<Visit>,
  offers: List<Offer> = [],          // One for each visit.
  goods: List<Good>,                 // The projects come first.
  limits: Map<Limit, Size> = Map(),  // Positions in `goods`.
  uses: List<Size> = [],             // Positions in `goods`.
}

pub fn Market.new(fair: Fair, earlier: Earlier, possible: [Visit]) -> Market {
  shared = Set.of(sharing.among(fair, fair.every_project()).map(busy => busy.student))
  goods = fair.projects.map(project => Good {
    capacity: F64(project.reviews),
    lowest_price: -F64.infinity(),
  })

  var market = Market { visits: possible, goods }
  for visit in possible {
    first = market.uses.size
    market.uses.push(visit.project)
    for limit in prices.limits_on(fair, visit) {
      // A student who has one project is no more of a limit than that project's slots are.
      if limit is :student_slot(student, _) and not shared.has(student) { continue }
      good = market.limits.get_or_insert(limit, market.goods.size)
      if good == market.goods.size {
        market.goods.push(Good { capacity: F64(limit.capacity(fair)) })
      }

      market.uses.push(good)
    }

    reward = if earlier.visits.has(visit) { 1.0 } else { 0.0 }
    market.offers.push(Offer { reward, first, end: market.uses.size })
  }

  market
}

// From now on, these visits are made in full, and only the open ones at all. The open ones have to
// be in the market's own order.
pub fn Market.restrict(edit self, made: [Visit], open: [Visit]) {
  forced = Set.of(made)
  var next = 0
  for at, visit in @visits {
    is_open = open.get(next) == visit
    next += Int(is_open)
    @offers[at].low = if forced.has(visit) { 1.0 } else { 0.0 }
    @offers[at].high = if is_open { 1.0 } else { 0.0 }
  }
}

// Adjusts the shares and prices, and returns the work that it took.
pub fn Market.run_round(edit self) -> Int {
  var lively = List<Size>()
  for at in 0..@offers.size {
    if (@adjust(at) > -margin and @offers[at].high > 0.0) or @offers[at].share > 0.0 {
      lively.push(at)
    }
  }

  for _ in 0..passes_per_round {
    for edit good in @goods { good.price = good.next_price() }
    for at in lively { _ = @adjust(at) }
  }

  2 * @offers.size + passes_per_round * (lively.size + @goods.size / 8)
}

// Moves the offer's share, and returns its profit before that.
fn Market.adjust(edit self, at: Size) -> F64 {
  edit offer = @offers[at]
  uses = @uses[offer.first..offer.end]
  var profit = offer.reward
  for good in uses { profit -= @goods[good].next_price() }
  share = (offer.share + profit / (stiffness * F64(uses.size))).clamp(offer.low, offer.high)
  if share != offer.share {
    for good in uses { @goods[good].booked += share - offer.share }
    offer.share = share
  }

  profit
}

// Returns about what `most_kept` would make of the prices, before it's rounded down.
pub fn Market.most_kept(self) -> F64 {
  var total = 0.0
  for good in @goods { total += good.price * good.capacity }
  for offer in @offers {
    var profit = offer.reward
    for good in @uses[offer.first..offer.end] { profit -= @goods[good].price }
    total += profit * if profit > 0.0 { offer.high } else { offer.low }
  }

  total
}

// Returns how many earlier visits the shares keep, and by how much they miss the rules.
pub fn Market.progress(self) -> (F64, F64) {
  var kept = 0.0, miss = 0.0
  for offer in @offers { kept += offer.reward * offer.share }
  for good in @goods { miss += (good.next_price() - good.price).abs() / stiffness }
  (kept, miss)
}

pub data Share { visit: Visit, is_earlier: Bool, size: F64 }

// Lists the visits that have a share.
pub fn Market.shares(self) -> List<Share> {
  var found = List<Share>()
  for at, offer in @offers {
    if offer.share > 0.0 {
      found.push(Share { visit: @visits[at], is_earlier: offer.reward > 0.0, size: offer.share })
    }
  }

  found
}

pub fn Market.prices(self, fair: Fair) -> Prices {
  var by_limit = Map<Limit, Size>()
  for limit, at in @limits {
    if @goods[at].price > 0.0 { by_limit[limit] = Size(@goods[at].whole_price()) }
  }

  Prices { by_limit, by_project: @goods[..fair.projects.size].map(good => good.whole_price()) }
}

fn Good.whole_price(self) -> Int {
  (@price * F64(prices.reward)).round().to_int()
    else panic("a price moves only a little in a round")
}
