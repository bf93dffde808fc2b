// Lays a distribution out for people to read.
import unicode { Align }
import ./money { Money, show }
import ./output { ClassLine, Distribution }

pub fn render(found: Distribution) -> Text {
  var report = "Distribution for {found.company}\n"
  report += assets(found)
  report += pledges(found)
  report += costs(found)
  report += classes(found)
  report += claims(found)
  report += disputes(found)
  report += handovers(found)
  report += creditors(found)
  report += debts(found)
  report + totals(found)
}

fn assets(found: Distribution) -> Text {
  section(found.assets, (edit row, asset) => {
    row.name("ASSET", asset.name)
    row.amount("Proceeds", asset.proceeds)
    row.amount("Sale costs", asset.sale_costs)
    row.amount("To secured", asset.to_secured)
    row.amount("To general funds", asset.to_general_funds)
  })
}

fn pledges(found: Distribution) -> Text {
  section(found.pledges, (edit row, pledge) => {
    row.name("COLLATERAL", found.assets[pledge.asset].name)
    row.name("Claim", found.claims[pledge.holder].id)
    row.amount("Amount", pledge.drawn)
  })
}

fn already_sent(found: Distribution) -> Money {
  found.costs.sum(cost => cost.sent)
    + found.creditors.sum(creditor => creditor.sent)
    + found.sent_to_company
}

// Whether more than zero was sent, to anyone.
fn is_later(found: Distribution) -> Bool { already_sent(found) > 0 }

fn costs(found: Distribution) -> Text {
  shows_sent = is_later(found)
  shows_reserves = found.costs.any(cost => cost.reserved > 0)
  section(found.costs, (edit row, cost) => {
    row.name("COST", cost.name)
    row.amount("Amount", cost.amount)
    if shows_sent {
      row.amount("Already sent", cost.sent)
      row.amount("Pay now", cost.paid)
      if shows_reserves { row.amount("Reserved", cost.reserved) }
      row.amount("Ahead", cost.ahead)
    } else {
      row.amount("Paid", cost.paid)
    }
  })
}

fn classes(found: Distribution) -> Text {
  secured = ClassLine { ..found.secured, name: "secured (on collateral)" }
  lines = if found.pledges.is_empty() { found.classes } else { [secured] + found.classes }
  section(lines, (edit row, class) => {
    rate = class.cents_on_the_dollar.map(cents => cents.text()) else "-"
    row.name("CLASS", class.name)
    row.amount("Owed", class.owed)
    row.amount("Paid", class.paid)
    row.amount("Reserved", class.reserved)
    row.add("Cents on the dollar", :right, rate)
  })
}

fn claims(found: Distribution) -> Text {
  section(found.claims, (edit row, line) => {
    row.name("CLAIM", line.id)
    row.name("Creditor", found.creditors[line.creditor].name)
    row.name("Class", found.classes[line.rank].name)
    row.amount("Claimed", line.claimed)
    row.amount("Set off", line.set_off)
    row.amount("Collateral", line.collateral.total())
    row.amount("Dividend", line.dividend.total())
  })
}

fn disputes(found: Distribution) -> Text {
  waiting = found.claims.filter(line => line.disputed > 0 or line.reserved() > 0)
  section(waiting, (edit row, line) => {
    row.name("DISPUTE", line.id)
    row.amount("Disputed", line.disputed)
    row.amount("Reserved", line.reserved())
  })
}

fn handovers(found: Distribution) -> Text {
  section(found.handovers, (edit row, handover) => {
    row.name("HANDED OVER BY", found.creditors[handover.junior].name)
    row.name("To", found.creditors[handover.senior].name)
    row.amount("Amount", handover.amount)
  })
}

fn creditors(found: Distribution) -> Text {
  shows_sent = is_later(found)
  section(found.creditors, (edit row, creditor) => {
    row.name("CREDITOR", creditor.name)
    row.amount("Claimed", creditor.claimed)
    row.amount("Set off", creditor.set_off)
    if shows_sent { row.amount("Already sent", creditor.sent) }
    row.amount("Pay now", creditor.paid)
    row.amount("Reserved", creditor.reserved)
    if shows_sent { row.amount("Ahead", creditor.ahead) }
  })
}

fn debts(found: Distribution) -> Text {
  debtors = found.creditors.filter(creditor => creditor.still_owes > 0 or creditor.may_also_owe > 0)
  could_grow = debtors.any(debtor => debtor.may_also_owe > 0)
  section(debtors, (edit row, debtor) => {
    row.name("STILL OWES THE COMPANY", debtor.name)
    row.amount("Amount", debtor.still_owes)
    if could_grow { row.amount("More if disputes fail", debtor.may_also_owe) }
  })
}

fn totals(found: Distribution) -> Text {
  reserves =
    found.costs.sum(cost => cost.reserved) + found.creditors.sum(creditor => creditor.reserved)
  sale_costs = found.assets.sum(asset => asset.sale_costs)

  var lines = List<(Text, Money)>()
  if is_later(found) { lines.push(("Already sent", already_sent(found))) }
  lines.push(("Costs", sale_costs + found.costs.sum(cost => cost.paid)))
  lines.push(("Payments to creditors", found.creditors.sum(creditor => creditor.paid)))
  lines.push(("Reserves", reserves))
  if found.declared is not none { lines.push(("Kept back", found.kept_back)) }
  lines.push(("Surplus to the company", found.surplus))
  lines.push(("Proceeds", found.proceeds))

  section(lines, (edit row, (label, amount)) => {
    row.name("TOTALS", label)
    row.amount("Amount", amount)
  })
}

// A table after a blank line, or nothing if it has no lines. `fill` writes one line's cells from
// left to right, each with its heading, and has to give every line the same columns.
fn section<T>(lines: [T], fill: fn(edit Row, T)) -> Text {
  if lines.is_empty() { return "" }

  var rows = List<List<Text>>(), row = Row {}
  for at, line in lines {
    row.cells.reserve_exact(row.headings.size)
    fill(edit row, line)
    if at == 0 { rows.push(row.headings) }
    rows.push(replace(edit row.cells, []))
  }

  "\n" + unicode.format_table(rows, row.alignments)
}

// The row that's being written, and the columns that the first row set up.
type Row { cells: List<Text> = [], headings: List<Text> = [], alignments: List<Align> = [] }

fn Row.add(edit self, heading: Str, alignment: Align, take cell: Text) {
  if @cells.size == @headings.size {
    @headings.push(heading)
    @alignments.push(alignment)
  }

  @cells.push(cell)
}

fn Row.name(edit self, heading: Str, name: Str) { @add(heading, :left, name) }

fn Row.amount(edit self, heading: Str, amount: Money) { @add(heading, :right, show(amount)) }
