// A payee is a general cost or a creditor. Every step keeps their figures in a PerPayee.
import ./money { Amount, Money }

// With its position among the costs, or among the creditors.
pub type Payee = cost(Size) | creditor(Size)

pub data PerPayee<T> { costs: List<T>, creditors: List<T> }

pub fn PerPayee.of(self, payee: Payee) -> edit T {
  match payee {
    :cost(at) => @costs[at]
    :creditor(at) => @creditors[at]
  }
}

pub fn PerPayee.map<T, U>(self, f: fn(T) -> U) -> PerPayee<U> {
  PerPayee { costs: @costs.map(f), creditors: @creditors.map(f) }
}

pub fn PerPayee.has_payees_of<T, U>(self, other: PerPayee<U>) -> Bool {
  @costs.size == other.costs.size and @creditors.size == other.creditors.size
}

// Combines each payee's figure with its figure in `other`.
pub fn PerPayee.zip<T, U, V>(self, other: PerPayee<U>, f: fn(T, U) -> V) -> PerPayee<V> {
  require @has_payees_of(other)

  PerPayee {
    costs: List.filled_by(@costs.size, at => f(@costs[at], other.costs[at])),
    creditors: List.filled_by(@creditors.size, at => f(@creditors[at], other.creditors[at])),
  }
}

pub fn PerPayee.any(self, f: fn(T) -> Bool) -> Bool { @costs.any(f) or @creditors.any(f) }

pub fn PerPayee.zeros(self) -> PerPayee<Amount> { @map(_ => Amount(0)) }

pub fn sum_of(amounts: PerPayee<Amount>) -> Amount {
  amounts.costs.sum(amount => amount) + amounts.creditors.sum(amount => amount)
}

// How much higher each amount is after than before, or else 0.
pub fn gains(before: PerPayee<Amount>, after: PerPayee<Amount>) -> PerPayee<Amount> {
  after.zip(before, (now, was) => Amount(max(Money(now) - was, 0)))
}

// As `money.pro_rata`, with the costs ahead of the creditors in a tie.
pub fn pro_rata(fund: Amount, demands: PerPayee<Amount>) -> PerPayee<Amount> {
  var shares = money.pro_rata(fund, demands.costs + demands.creditors)
  creditors = shares.split_off(demands.costs.size)
  PerPayee { costs: shares, creditors }
}

// Where one payee stands.
pub data Balance {
  owed: Amount,      // its cost, or its claims after set-off
  sent: Amount,      // what it has already had
  paid: Amount,      // what it's sent now
  reserved: Amount,  // what's held for it
  ahead: Amount,     // how much more than its share it has had
}

// What was sent counts first against the payable part of the share, and then against the rest.
pub fn Balance.new(owed: Amount, share: Amount, payable: Amount, sent: Amount) -> Balance {
  require share <= owed
  proved require payable <= share
  claim result.owed == owed and result.sent == sent and result.share() == share.units
  claim sent.units + result.paid.units == max(payable.units, sent.units)
  claim result.ahead.units == max(sent.units - share.units, 0)

  Balance {
    owed,
    sent,
    paid: max(Money(payable) - sent, 0),
    reserved: max(Money(share) - max(payable, sent), 0),
    ahead: max(Money(sent) - share, 0),
  }
}

// Moves what waits from the payment to the reserve.
pub fn Balance.after_wait(self, wait: Amount) -> Balance {
  claim result.paid.units == @paid.units - wait.units and result.is_after_wait(self)

  Balance { ..self, paid: @paid - wait, reserved: @reserved + wait }
}

// What the distribution gives this payee from the start of the liquidation, whether that was sent,
// is paid now or is reserved. The spec function `share` says the same for proofs, and is kept apart
// so that one slip can't change both.
pub fn Balance.whole_share(self) -> Amount { @sent + @paid + @reserved - @ahead }

// In cents, all that it has had, is paid now and has reserved.
pub spec fn Balance.in_all(self) -> Int { @sent.units + @paid.units + @reserved.units }

pub spec fn Balance.share(self) -> Int { @in_all() - @ahead.units }

pub spec fn Balance.is_short(self) -> Bool { @share() < @owed.units }

// Whether it can only be ahead by money that it was sent, and then gets no more.
pub spec fn Balance.is_balanced(self) -> Bool {
  @ahead <= @sent and (@ahead == 0 or (@paid == 0 and @reserved == 0))
}

// Whether it differs from `before` only in that some of the payment may be reserved.
pub spec fn Balance.is_after_wait(self, before: Balance) -> Bool {
  @owed == before.owed
    and @sent == before.sent
    and @ahead == before.ahead
    and @paid <= before.paid
    and @paid.units + @reserved.units == before.paid.units + before.reserved.units
}
