// Runs each step in turn: `distribute` works out who gets what from an estate.
import ./books { Books, are_distinct, are_holders_of, is_limit_of, is_queue_of, lists_claims }
import ./catch_up
import ./collateral { Cover, Pledge, drawn_by, holders_on }
import ./cut { Cut }
import ./estate { Estate, same_name }
import ./general_funds { GeneralFunds, Shares }
import ./money { Amount, Rate, at_one_rate, cents_at, is_share, total }
import ./output { AssetLine, CostLine, Distribution }
import ./payees { Balance, PerPayee }
import ./payments { gain_of, is_whole_alone, serve_seniors_first, sum_for }
import ./reserves { ClaimLine, are_final }
import ./set_off
import ./subordination { gained_by }
import ./tables { are_drawn_on }
import ./wait { Run, are_after_wait }
import ./waterfall { Demand, Limit, are_shares_of, owed_above, owed_in }

part distribution_lemmas, distribution_rules

// Fails with a `books.Problem` if the estate contradicts itself. distribution_rules.stet spells out
// the claims.
pub fn distribute(estate: Estate) -> Distribution {
  // The money and the costs
  claim if succeeds { adds_up_to_proceeds(result, estate) }
  claim if succeeds { creditors_show_what_was_sent(result, estate) }
  claim if succeeds { costs_show_what_was_sent(result, estate) }
  claim if succeeds { company_shows_what_was_sent(result, estate) }
  claim if succeeds { cuts_only_for_what_was_sent(result, estate) }
  claim if succeeds { assets_bear_their_sale_costs(result, estate) }
  claim if succeeds { are_costs_of(estate, result.costs) }
  claim if succeeds { no_claim_gets_too_much(result, estate) }
  claim if succeeds { no_creditor_gets_too_much(result) }

  // What was entered
  claim if succeeds { claims_are_as_entered(result, estate) }
  claim if succeeds { estate.secures_only_ordinary() }
  claim if succeeds { names_are_distinct(result, estate) }

  // Set-off and collateral
  claim if succeeds { set_off_is_the_lesser_debt(result, estate) }
  claim if succeeds { set_off_is_in_proportion(result, estate) }
  claim if succeeds { debts_allow_for_disputes(result, estate) }
  claim if succeeds { pledges_are_as_entered(result, estate) }
  claim if succeeds { are_drawn_on(estate, result.assets, result.pledges) }
  claim if succeeds { collateral_is_what_was_drawn(result) }
  claim if succeeds {
    are_in_priority(result.pledges, result.assets, result.claims)
  }

  // The order of payment
  claim if succeeds { costs_come_first(result) }
  claim if succeeds { classes_are_paid_in_order(result) }
  claim if succeeds { each_class_has_one_rate(result) }
  claim if succeeds { keeps_back_only_if_declared(result, estate) }
  claim if succeeds { keeps_nothing_from_costs(result) }
  claim if succeeds { keeps_to_declared_rate(result, estate) }

  // Agreements
  claim if succeeds { juniors_come_after_seniors(result, estate) }
  claim if succeeds { no_junior_is_ahead_of_a_short_senior(result, estate) }
  claim if succeeds { only_seniors_gain(result, estate) }
  claim if succeeds { gains_are_the_handovers(result) }

  // Disputes
  claim if succeeds { waits_only_for_collateral(result, estate) }
  claim if succeeds { reserves_uncertain_dividends(result) }
  claim if succeeds { reserves_only_for_disputes(result, estate) }

  opened = books.open(estate)

  // Money is allotted as if every dispute were upheld: by set-off, from collateral, and then from
  // the general funds, less a cut for those who were sent more than their shares.
  owed = set_off.owed_on(estate.claims, opened.mutual)
  cover = collateral.cover(books.securities(estate, opened), owed.if_upheld)
  funds = GeneralFunds.new(opened, cover)
  cut = catch_up.least_cut(opened, cover, funds)
  after_cut = funds.after_cut(cut.amount)
  kept_back = funds.kept_back(cut.amount)
  shares = funds.share_out(after_cut)

  // What depends on a dispute is reserved, and juniors hand their money to their seniors.
  claims = reserves.claim_lines(estate, opened, cover, owed.certain, shares.dividends)
  settled = payments.settle(opened, shares.to_costs, claims, cut.odd_cents)
  catch_up.check_juniors(opened, claims, settled.balances.creditors)

  // Some payments may have to wait, in place of collateral that was sent while it's in doubt.
  balances = wait.for_collateral(opened, Run { claims, settled, funds, cut: cut.amount })
  if not estate.sent.is_empty() { catch_up.check_cut(cut, balances) }

  // The proof below reads these, after parts of them have moved into the result.
  spec drawn = cover
  spec before_wait = settled.balances

  found = Distribution {
    company: estate.company,
    proceeds: estate.assets.sum(asset => asset.proceeds),
    assets: tables.asset_lines(estate, cover),
    pledges: cover.pledges,
    costs: tables.cost_lines(opened, balances.costs),
    secured: tables.secured_line(cover.pledges, claims),
    classes: tables.class_lines(estate, claims),
    claims,
    handovers: settled.handovers,
    creditors: tables.creditor_lines(opened, settled.totals, balances.creditors),
    surplus: shares.surplus - opened.sent_to_company,
    declared: estate.declared,
    kept_back,
    sent_to_company: opened.sent_to_company,
  }

  // These lemmas carry what's proved of each step over to the tables.
  proof {
    claims_by_name(estate, opened.creditors, found.claims)
    spec amounts = estate.claims.map(each => each.amount)
    set_offs_by_creditor(opened, amounts, owed.if_upheld, found.claims)
    sent_within_claims(opened, owed.if_upheld, found.claims)
    priority_of_lines(drawn, found.assets, found.claims)
    agreements_by_name(estate, opened)
    rivals_by_name(estate, opened)
    wait_keeps_shares(balances.costs, before_wait.costs, opened.sent.costs)
    wait_keeps_shares(balances.creditors, before_wait.creditors, opened.sent.creditors)
    cut_of_lines(found, cut, funds, after_cut, shares, balances)
    order_of_lines(found, estate, opened.limit, funds, after_cut, shares)
    juniors_of_lines(found, estate, opened, before_wait.creditors)
  }

  found
}
