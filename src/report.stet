// Lays a distribution out for people to read.
import unicode { Align }
import ./distribution { ClassLine, Distribution }
import ./money { Money, show }

pub fn render(found: Distribution) -> Text {
  var report = "Distribution for {found.company}\n"
  report += assets(found)
  report += pledges(found)
  report += costs(found)
  report += classes(found)
  report += claims(found)
  report += disputes(found)
  report += handovers(found)
  report += creditors(found)
  report += debts(found)
  report + totals(found)
}

fn assets(found: Distribution) -> Text {
  rows: List<List<Text>> = found.assets.map(asset => [
    asset.name,
    show(asset.proceeds),
    show(asset.sale_costs),
    show(asset.to_secured),
    show(asset.to_general_funds),
  ])
  section(["ASSET", "Proceeds", "Sale costs", "To secured", "To general funds"], rows)
}

fn pledges(found: Distribution) -> Text {
  rows: List<List<Text>> = found.pledges.map(pledge => [
    found.assets[pledge.asset].name,
    found.claims[pledge.holder].id,
    show(pledge.drawn),
  ])
  section(["COLLATERAL", "Claim", "Amount"], rows, name_columns: 2)
}

fn already_sent(found: Distribution) -> Money {
  found.costs.sum(cost => cost.sent)
    + found.creditors.sum(creditor => creditor.sent)
    + found.sent_to_company
}

fn costs(found: Distribution) -> Text {
  var headings: List<Text> = ["COST", "Amount", "Paid"]
  var rows: List<List<Text>> =
    found.costs.map(cost => [cost.name, show(cost.amount), show(cost.paid)])
  if already_sent(found) > 0 {
    headings = ["COST", "Amount", "Already sent", "Pay now", "Ahead"]
    for at, cost in found.costs {
      rows[at].insert(2, show(cost.sent))
      rows[at].push(show(cost.ahead))
    }

    if found.costs.any(cost => cost.reserved > 0) {
      headings.insert(4, "Reserved")
      for at, cost in found.costs { rows[at].insert(4, show(cost.reserved)) }
    }
  }

  section(headings, rows)
}

fn classes(found: Distribution) -> Text {
  secured = ClassLine { ..found.secured, name: "secured (on collateral)" }
  lines = if found.pledges.is_empty() { found.classes } else { [secured] + found.classes }
  rows: List<List<Text>> = lines.map(class => [
    class.name,
    show(class.owed),
    show(class.paid),
    show(class.reserved),
    class.cents_on_the_dollar.map(rate => rate.text()) else "-",
  ])
  section(["CLASS", "Owed", "Paid", "Reserved", "Cents on the dollar"], rows)
}

fn claims(found: Distribution) -> Text {
  rows: List<List<Text>> = found.claims.map(line => [
    line.id,
    found.creditors[line.creditor].name,
    found.classes[line.rank].name,
    show(line.claimed),
    show(line.set_off),
    show(line.collateral.total()),
    show(line.dividend.total()),
  ])
  section(
    ["CLAIM", "Creditor", "Class", "Claimed", "Set off", "Collateral", "Dividend"],
    rows,
    name_columns: 3,
  )
}

fn disputes(found: Distribution) -> Text {
  waiting = found.claims.filter(line => line.disputed > 0 or line.reserved() > 0)
  rows: List<List<Text>> =
    waiting.map(line => [line.id, show(line.disputed), show(line.reserved())])
  section(["DISPUTE", "Disputed", "Reserved"], rows)
}

fn handovers(found: Distribution) -> Text {
  rows: List<List<Text>> = found.handovers.map(handover => [
    found.creditors[handover.junior].name,
    found.creditors[handover.senior].name,
    show(handover.amount),
  ])
  section(["HANDED OVER BY", "To", "Amount"], rows, name_columns: 2)
}

fn creditors(found: Distribution) -> Text {
  var headings: List<Text> = ["CREDITOR", "Claimed", "Set off", "Pay now", "Reserved"]
  var rows: List<List<Text>> = found.creditors.map(creditor => [
    creditor.name,
    show(creditor.claimed),
    show(creditor.set_off),
    show(creditor.paid),
    show(creditor.reserved),
  ])
  if already_sent(found) > 0 {
    headings = ["CREDITOR", "Claimed", "Set off", "Already sent", "Pay now", "Reserved", "Ahead"]
    for at, creditor in found.creditors {
      rows[at].insert(3, show(creditor.sent))
      rows[at].push(show(creditor.ahead))
    }
  }

  section(headings, rows)
}

fn debts(found: Distribution) -> Text {
  debtors = found.creditors.filter(creditor => creditor.still_owes > 0 or creditor.may_also_owe > 0)
  var headings: List<Text> = ["STILL OWES THE COMPANY", "Amount"]
  var rows: List<List<Text>> = debtors.map(debtor => [debtor.name, show(debtor.still_owes)])
  if debtors.any(debtor => debtor.may_also_owe > 0) {
    headings.push("More if disputes fail")
    for at, debtor in debtors { rows[at].push(show(debtor.may_also_owe)) }
  }

  section(headings, rows)
}

fn totals(found: Distribution) -> Text {
  reserves =
    found.costs.sum(cost => cost.reserved) + found.creditors.sum(creditor => creditor.reserved)
  sale_costs = found.assets.sum(asset => asset.sale_costs)
  var rows: List<List<Text>> = [
    ["Costs", show(sale_costs + found.costs.sum(cost => cost.paid))],
    ["Payments to creditors", show(found.creditors.sum(creditor => creditor.paid))],
    ["Reserves", show(reserves)],
    ["Surplus to the company", show(found.surplus)],
    ["Proceeds", show(found.proceeds)],
  ]
  if found.declared is not none { rows.insert(3, ["Kept back", show(found.kept_back)]) }
  if already_sent(found) > 0 { rows.insert(0, ["Already sent", show(already_sent(found))]) }
  section(["TOTALS", "Amount"], rows)
}

// A table after a blank line, or nothing if it has no rows. Names come first, and then figures.
fn section(take headings: List<Text>, take rows: List<List<Text>>, name_columns: Size = 1) -> Text {
  if rows.is_empty() { return "" }
  alignments =
    List.filled_by(headings.size, at => if at < name_columns { Align.left } else { Align.right })
  rows.insert(0, headings)
  "\n" + unicode.format_table(rows, alignments)
}
