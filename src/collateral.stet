// Pays secured claims from their collateral. An asset may secure several claims, and a claim may be
// secured on several assets.
import graph
import ./money { Amount, pro_rata, total }

part collateral_assurance, marshalling

// What an asset fetched after the costs of its sale, and the claims on it, first pledge first.
pub data Security { fund: Amount, holders: List<Size> }

// One claim's right to one asset, and what the claim gets from it.
pub data Pledge { asset: Size, holder: Size, drawn: Amount = 0 }

pub type Cover {
  pub readonly funds: List<Amount>,       // what each asset had at the start
  pub readonly owed: List<Amount>,        // and what each claim was owed
  pub readonly pledges: List<Pledge>,     // by asset, and then in order of priority
  pub readonly spare: List<Amount>,       // what's left of each asset
  pub readonly shortfalls: List<Amount>,  // what's left of each claim
  unmarshalled: List<Amount> = [],        // the shortfalls before marshalling
  on_asset: List<List<Size>>,             // each asset's pledges, as positions in `pledges`
  of_holder: List<List<Size>>,            // each claim's
}
  claim @spare.size == @funds.size and @shortfalls.size == @owed.size

  // What leaves the assets is what comes off the claims.
  claim total(@funds) - total(@spare) == total(@owed) - total(@shortfalls)

  // However many assets secure a claim, they pay at most what's owed, as no shortfall is negative.
  claim every i in 0..@owed.size { @shortfalls[i] <= @owed[i] }

// `owed` has an amount for every claim. One that has no security is all shortfall.
pub fn cover(securities: [Security], owed: [Amount]) -> Cover {
  claim result.owed == owed and result.funds == securities.map(security => security.fund)

  var covering = Cover.new(securities, owed)
  for level in by_priority(covering.on_asset) {
    for holder, pledges in level.group_by(at => covering.pledges[at].holder) {
      covering.draw_in_proportion(holder, pledges)
    }
  }

  covering.unmarshalled = covering.shortfalls
  covering.marshal()
  covering
}

pub fn Cover.covered(self, holder: Size) -> Amount { @owed[holder] - @shortfalls[holder] }

// Lists every asset's first pledge, then every asset's second, and so on. Paying them in that order
// respects each asset's priorities, even where two assets rank the same claims differently.
fn by_priority(on_asset: [List<Size>]) -> List<List<Size>> {
  var levels = List<List<Size>>()
  for pledges in on_asset {
    for level, pledge in pledges {
      if level == levels.size { levels.push([]) }
      levels[level].push(pledge)
    }
  }

  levels
}

fn Cover.new(securities: [Security], owed: [Amount]) -> Cover {
  var pledges = List<Pledge>()
  var on_asset = List.filled(securities.size, List<Size>())
  var of_holder = List.filled(owed.size, List<Size>())
  for asset, security in securities {
    for holder in security.holders {
      on_asset[asset].push(pledges.size)
      of_holder[holder].push(pledges.size)
      pledges.push(Pledge { asset, holder })
    }
  }

  funds = securities.map(security => security.fund)
  Cover {
    funds,
    owed: copy owed,
    pledges,
    spare: funds,
    shortfalls: copy owed,
    on_asset,
    of_holder,
  }
}

// Spreads a claim over assets by what's left of each, so that it weighs evenly on the later
// pledges.
fn Cover.draw_in_proportion(edit self, holder: Size, pledges: [Size]) {
  shares = pro_rata(@shortfalls[holder], pledges.map(at => @spare[@pledges[at].asset]))
  for nth, at in pledges { @draw(at, shares[nth]) }
}

fn Cover.draw(edit self, at: Size, amount: Amount) {
  edit pledge = @pledges[at]
  pledge.drawn += amount
  @spare[pledge.asset] -= amount
  @shortfalls[pledge.holder] -= amount
}
