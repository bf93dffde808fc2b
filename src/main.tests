// These tests run the real main on a simulated machine.
import server/scenarios { CommandResult, run_command, start_command }

const bakery: [u8] = embed "../examples/bakery.json"
const bakery_report: [u8] = embed "../examples/bakery.txt"
const bakery_later: [u8] = embed "../examples/bakery_later.json"
const bakery_later_report: [u8] = embed "../examples/bakery_later.txt"
const bakery_declared: [u8] = embed "../examples/bakery_declared.json"
const bakery_declared_report: [u8] = embed "../examples/bakery_declared.txt"

fn with_tool(scene: fn()) {
  scenarios.run(main, autostart: false, files: [("bakery.json", bakery.utf8_lossy())], scene)
}

fn expect_refusal(input: Str, message: Str) {
  expect run_command("", input: input)
    == CommandResult { exit_code: 1, stderr: "liquidate: {message}\n" }
}

fn with_claim(fields: Str) -> Text { `{"company": "Co", "claims": [{"id": "1", ` + fields + "}]}" }

test "prints the example's distribution, from a file or standard input" with scenarios {
  with_tool(() => {
    expected = CommandResult { stdout: bakery_report.utf8_lossy() }
    expect run_command("bakery.json") == expected
    expect run_command("", input: bakery.utf8_lossy()) == expected
  })
}

test "--json prints what the library returns" with scenarios {
  with_tool(() => {
    printed = json.decode<liquidate.Distribution>(run_command("--json bakery.json").stdout)
    expect printed == liquidate.distribute(json.decode<Estate>(bakery))
  })
}

test "a mistake in the estate is named, and nothing is distributed" with scenarios {
  with_tool(() => {
    expect_refusal(
      with_claim(`"creditor": "Ann", "amount": -1`),
      `"claims[0].amount": can't be negative`,
    )
    expect_refusal(
      with_claim(`"creditor": "Ann", "amount": 1.005`),
      `"claims[0].amount": must have at most 2 digits after the point`,
    )
    expect_refusal(
      with_claim(`"creditor": "A\nB", "amount": 1`),
      `"claims[0].creditor": can't be blank or hold control characters`,
    )
    expect_refusal(
      with_claim(`"creditor": "Ann", "amount": 1, "clas": "wages"`),
      `"claims[0]": line 1: clas isn't allowed here. Did you mean class?`,
    )
    expect_refusal(
      with_claim(`"creditor": "Ann", "amount": 1, "class": "wages"`),
      `there's no class named "wages"`,
    )
    expect_refusal(
      with_claim(`"creditor": "Ann", "amount": 1, "disputed": 2`),
      `"claims[0]": can't have more in dispute than its amount`,
    )
  })
}

test "a name that can't be seen is blank" with scenarios {
  with_tool(
    () => expect_refusal(
      with_claim(`"creditor": "\u200b", "amount": 1`),
      `"claims[0].creditor": can't be blank or hold control characters`,
    )
  )
}

test "a missing file exits with 2" with scenarios {
  with_tool(() => {
    expect run_command("x")
      == CommandResult { exit_code: 2, stderr: "liquidate: \"x\": no such file or folder\n" }
  })
}

test "an unknown option exits with 2, and is named" with scenarios {
  with_tool(() => {
    expect run_command("--csv bakery.json")
      == CommandResult { exit_code: 2, stderr: "liquidate: unknown option --csv (see --help)\n" }
  })
}

test "a reader that goes away ends the tool with 141" with scenarios {
  with_tool(() => {
    process = start_command("bakery.json")
    process.close_output()
    expect process.wait_for_exit(1m) == 141
  })
}

test "a damaged estate is distributed or refused, and never panics" (position: u16, new_byte: u8?) {
  var input = copy bakery
  index = Int(position) % input.size
  if new_byte is some(byte) { input[index] = byte } else { input.truncate(index) }
  entered = json.decode_strict<Estate>(input) catch _ { return }
  found = liquidate.distribute(entered) catch _ { return }
  expect liquidate.render(found).starts_with("Distribution for ")
}

const debtors = `
  {
    "company": "Co",
    "claims": [
      {"id": "x", "creditor": "X", "amount": 50, "disputed": 50},
      {"id": "y", "creditor": "Y", "amount": 100, "disputed": 70},
      {"id": "z", "creditor": "Z", "amount": 100, "disputed": 20}
    ],
    "debts_to_company": [
      {"creditor": "X", "amount": 60},
      {"creditor": "Y", "amount": 60},
      {"creditor": "Z", "amount": 60}
    ]
  }
  `

test "the report shows a debt that only a disputed claim offsets" with scenarios {
  with_tool(() => {
    tables = run_command("", input: debtors).stdout.split_text("\n\n").list()
    expect tables.first_where(each => each.starts_with("STILL OWES")) == """
      STILL OWES THE COMPANY  Amount  More if disputes fail
      X                        10.00                  50.00
      Y                         0.00                  30.00
      """
  })
}

test "the JSON gives every creditor both debts" with scenarios {
  with_tool(() => {
    printed = run_command("--json", input: debtors).stdout
    expect printed.count(`"may_also_owe"`) == 3
    creditors = json.decode<liquidate.Distribution>(printed).creditors
    expect creditors.map(line => line.still_owes) == [10, 0, 0]
    expect creditors.map(line => line.may_also_owe) == [50, 30, 0]
  })
}

// Saves the bakery's distribution as an older version did, which wrote `before` in place of `now`
// and had none of these `fields`.
fn expect_to_open_without(fields: [Str], now: Str, before: Str = "") {
  found = liquidate.distribute(json.decode<Estate>(bakery))
  saved = json.encode(found).replace(now, before)
  expect saved != json.encode(found) and not fields.any(field => saved.contains(field))
  expect json.decode<liquidate.Distribution>(saved) == found
}

test "a distribution that was saved with one debt for each creditor still opens" {
  expect_to_open_without(["may_also_owe"], `,"may_also_owe":0.00`)
}

test "a distribution that was saved before anything could be sent still opens" {
  expect_to_open_without([`"sent"`, `"ahead"`], `,"sent":0.00,"ahead":0.00`)
}

test "a distribution that was saved before anything could be declared still opens" {
  expect_to_open_without(["kept_back", "declared"], `,"kept_back":0.00`)
}

test "a distribution that was saved before the company could be sent anything still opens" {
  expect_to_open_without(["sent_to_company"], `,"sent_to_company":0.00`)
}

test "a distribution that was saved before a cost could have a reserve still opens" {
  expect_to_open_without([], `"paid":8000.00,"reserved":0.00`, before: `"paid":8000.00`)
}

test "a later distribution shows what was sent, and who's ahead" with scenarios {
  with_tool(() => {
    expect run_command("", input: bakery_later.utf8_lossy())
      == CommandResult { stdout: bakery_later_report.utf8_lossy() }
  })
}

// The fee and A's claim are each 10, and there's 20 of cash.
fn with_sent(entries: Str) -> Text {
  `{"company": "Co", "assets": [{"name": "Cash", "proceeds": 20}],`
    + `"costs": [{"name": "Fee", "amount": 10}],`
    + `"claims": [{"id": "1", "creditor": "A", "amount": 10}], "sent": [`
    + entries
    + "]}"
}

test "the report changes only once more than zero was sent, to anyone" with scenarios {
  with_tool(() => {
    expect run_command("", input: with_sent(`{"creditor": "A", "amount": 0}`))
      == run_command("", input: with_sent(""))

    printed = run_command("", input: with_sent(`{"cost": "Fee", "amount": 4}`)).stdout
    expect printed.contains("COST  Amount  Already sent  Pay now  Ahead\n")
    expect printed.ends_with("""
      CREDITOR  Claimed  Set off  Already sent  Pay now  Reserved  Ahead
      A           10.00     0.00          0.00    10.00      0.00   0.00

      TOTALS                  Amount
      Already sent              4.00
      Costs                     6.00
      Payments to creditors    10.00
      Reserves                  0.00
      Surplus to the company    0.00
      Proceeds                 20.00

      """)
  })
}

test "a mistake in what was sent is a mistake in the estate" with scenarios {
  with_tool(() => {
    expect_refusal(with_sent(`{"creditor": "Fee", "amount": 1}`), `there's no creditor named "Fee"`)
    expect_refusal(
      with_sent(`{"creditor": "A", "cost": "Fee", "amount": 1}`),
      "sent[0] has to name just one payee: a creditor, a cost or the company",
    )
    expect_refusal(
      with_sent(`{"creditor": "A", "amount": -1}`),
      `"sent[0].amount": can't be negative`,
    )
    expect_refusal(
      with_sent(`{"creditor": "a", "amount": 11}`),
      `the creditor "A" was sent 1.00 more than it's owed`,
    )
  })
}

const two_classes = `
  "company": "Co",
  "ranking": ["preferred", "ordinary"],
  "assets": [{"name": "Cash", "proceeds": 130000}],
  "costs": [{"name": "Fee", "amount": 10000}],
  "claims": [
    {"id": "wages", "creditor": "Staff", "amount": 20000, "class": "preferred"},
    {"id": "a", "creditor": "A", "amount": 100000},
    {"id": "b", "creditor": "B", "amount": 200000}
  ]
  `

fn with_declared(fields: Str) -> Text { `{"declared": {` + fields + "}," + two_classes + "}" }

test "the totals show what's kept back wherever a dividend is declared" with scenarios {
  with_tool(() => {
    at_25 = with_declared(`"class": "ordinary", "cents_on_the_dollar": 25`)
    expect run_command("", input: at_25).stdout.ends_with("""
      TOTALS                      Amount
      Costs                    10,000.00
      Payments to creditors    95,000.00
      Reserves                      0.00
      Kept back                25,000.00
      Surplus to the company        0.00
      Proceeds                130,000.00

      """)

    at_40 = with_declared(`"class": "ordinary", "cents_on_the_dollar": 40`)
    reserves = "Reserves                      0.00\n"
    undeclared = run_command("", input: "\{" + two_classes + "}").stdout
    expect not undeclared.contains("Kept back") and undeclared.contains(reserves)
    expect run_command("", input: at_40).stdout
      == undeclared.replace(reserves, reserves + "Kept back                     0.00\n")

    with_fee_sent = at_25.replace(`"costs"`, `"sent": [{"cost": "Fee", "amount": 10000}], "costs"`)
    expect run_command("", input: with_fee_sent).stdout.contains(reserves + "Kept back  ")
  })
}

test "prints the example of a declared dividend" with scenarios {
  with_tool(() => {
    expect run_command("", input: bakery_declared.utf8_lossy())
      == CommandResult { stdout: bakery_declared_report.utf8_lossy() }
  })
}

test "the JSON always has what's kept back" with scenarios {
  with_tool(() => {
    at_25 = with_declared(`"class": "ordinary", "cents_on_the_dollar": 25`)
    printed = run_command("--json", input: at_25).stdout
    expect printed.contains(`"kept_back": 25000.00`)
    expect json.decode<liquidate.Distribution>(printed)
      == liquidate.distribute(json.decode<Estate>(at_25))
    expect run_command("--json bakery.json").stdout.contains(`"kept_back": 0.00`)
  })
}

test "a mistake in what's declared is a mistake in the estate" with scenarios {
  with_tool(() => {
    for rate in ["100.01", "-1"] {
      expect_refusal(
        with_declared(`"class": "ordinary", "cents_on_the_dollar": ` + rate),
        `"declared.cents_on_the_dollar": has to be from 0 to 100`,
      )
    }

    expect_refusal(
      with_declared(`"class": "ordinary", "cents_on_the_dollar": 12.345`),
      `"declared.cents_on_the_dollar": must have at most 2 digits after the point`,
    )
    expect_refusal(
      with_declared(`"class": "ordinary"`),
      `"declared.cents_on_the_dollar": is needed`,
    )
    expect_refusal(with_declared(`"cents_on_the_dollar": 25`), `"declared.class": is needed`)
    expect_refusal(
      with_declared(`"class": "wages", "cents_on_the_dollar": 25`),
      `there's no class named "wages"`,
    )
  })
}

// There's 150,000 of cash, and A has been sent its 100,000.
fn with_surplus_sent(entry: Str, late_claim: Int = 0) -> Text {
  `{"company": "Co", "assets": [{"name": "Cash", "proceeds": 150000}],`
    + `"sent": [{"creditor": "A", "amount": 100000}, `
    + entry
    + `], "claims": [{"id": "1", "creditor": "A", "amount": 100000},`
    + `{"id": "2", "creditor": "Late", "amount": `
    + "{late_claim}}]}"
}

test "a surplus that was sent isn't handed out again" with scenarios {
  with_tool(() => {
    all_sent = with_surplus_sent(`{"company": "co", "amount": 50000}`)
    expect run_command("", input: all_sent).stdout.ends_with("""
      TOTALS                      Amount
      Already sent            150,000.00
      Costs                         0.00
      Payments to creditors         0.00
      Reserves                      0.00
      Surplus to the company        0.00
      Proceeds                150,000.00

      """)

    expect run_command("--json", input: all_sent).stdout.contains(`"sent_to_company": 50000.00`)

    some_sent = with_surplus_sent(`{"company": "co", "amount": 15000}`, late_claim: 30_000)
    found = json.decode<liquidate.Distribution>(run_command("--json", input: some_sent).stdout)
    expect found.creditors.map(line => line.paid) == [0, 30_000] and found.surplus == 5_000
  })
}

test "the company can't have been sent more than its surplus, or under another name"
    with scenarios {
  with_tool(() => {
    expect_refusal(
      with_surplus_sent(`{"company": "co", "amount": 50000}`, late_claim: 30_000),
      `the company "Co" was sent 30,000.00 more than it's owed`,
    )
    expect_refusal(
      with_surplus_sent(`{"company": "Other", "amount": 1}`),
      `there's no company named "Other"`,
    )
    expect_refusal(
      with_surplus_sent(`{"company": "Co", "creditor": "A", "amount": 1}`),
      "sent[1] has to name just one payee: a creditor, a cost or the company",
    )
  })
}

const late_fee = `
  {
    "company": "Co",
    "assets": [
      {"name": "Cash", "proceeds": 60000},
      {"name": "Land", "proceeds": 100000, "secures": ["mortgage", "loan"]}
    ],
    "costs": [{"name": "Fee", "amount": 60000}],
    "claims": [
      {"id": "mortgage", "creditor": "Bank", "amount": 100000, "disputed": 100000},
      {"id": "overdraft", "creditor": "Bank", "amount": 200000},
      {"id": "loan", "creditor": "Lender", "amount": 100000}
    ],
    "sent": [{"creditor": "Bank", "amount": 40000}, {"creditor": "Lender", "amount": 20000}]
  }
  `

test "the report shows a cost's reserve, but only if some cost has one" with scenarios {
  with_tool(() => {
    printed = run_command("", input: late_fee).stdout
    expect printed.contains("""
      COST     Amount  Already sent    Pay now   Reserved  Ahead
      Fee   60,000.00          0.00  20,000.00  20,000.00   0.00
      """)
    expect printed.ends_with("""
      Already sent             60,000.00
      Costs                    20,000.00
      Payments to creditors         0.00
      Reserves                 80,000.00
      Surplus to the company        0.00
      Proceeds                160,000.00

      """)

    pledged_once = late_fee.replace(`"mortgage", "loan"`, `"mortgage"`)
    expect run_command("", input: pledged_once).stdout.contains("""
      COST     Amount  Already sent    Pay now  Ahead
      Fee   60,000.00          0.00  40,000.00   0.00
      """)
  })
}

test "the totals have what was sent first, and what's kept back after the reserves" with scenarios {
  with_tool(() => {
    entered = late_fee
      .replace(`"proceeds": 60000`, `"proceeds": 125000`)
      .replace(`"amount": 60000`, `"amount": 100000`)
      .replace(`"sent"`, `"declared": {"class": "ordinary", "cents_on_the_dollar": 0}, "sent"`)
    expect run_command("", input: entered).stdout.ends_with("""
      TOTALS                      Amount
      Already sent             60,000.00
      Costs                    85,000.00
      Payments to creditors         0.00
      Reserves                 75,000.00
      Kept back                 5,000.00
      Surplus to the company        0.00
      Proceeds                225,000.00

      """)
  })
}

const only_company_paid = `
  {
    "company": "IŞIK",
    "assets": [{"name": "Cash", "proceeds": 150}],
    "costs": [{"name": "Fee", "amount": 10}],
    "claims": [{"id": "a", "creditor": "A", "amount": 100}],
    "sent": [{"company": "ışık", "amount": 15}]
  }
  `

test "the report has the columns of a later run if only the company was sent anything"
    with scenarios {
  with_tool(() => {
    printed = run_command("", input: only_company_paid).stdout
    expect printed.contains("""
      COST  Amount  Already sent  Pay now  Ahead
      Fee    10.00          0.00    10.00   0.00
      """)
    expect printed.ends_with("""
      CREDITOR  Claimed  Set off  Already sent  Pay now  Reserved  Ahead
      A          100.00     0.00          0.00   100.00      0.00   0.00

      TOTALS                  Amount
      Already sent             15.00
      Costs                    10.00
      Payments to creditors   100.00
      Reserves                  0.00
      Surplus to the company   25.00
      Proceeds                150.00

      """)
  })
}

// The asset's apostrophe is straight, and the entry's is curly.
const loss_paid = `
  {
    "company": "Co",
    "assets": [
      {"name": "Owner's van", "proceeds": 100, "sale_costs": 400},
      {"name": "Cash", "proceeds": 400}
    ],
    "costs": [{"name": "Fee", "amount": 300}],
    "claims": [{"id": "a", "creditor": "A", "amount": 100}],
    "sent": [{"cost": "Loss on selling Owner’s van", "amount": 300}]
  }
  `

test "a loss on a sale can be ahead, while the rest of the sale's costs stay under Costs"
    with scenarios {
  with_tool(() => {
    printed = run_command("", input: loss_paid).stdout
    expect printed.contains("""
      COST                         Amount  Already sent  Pay now   Ahead
      Fee                          300.00          0.00   100.00    0.00
      Loss on selling Owner's van  300.00        300.00     0.00  200.00
      """)
    expect printed.ends_with("""
      TOTALS                  Amount
      Already sent            300.00
      Costs                   200.00
      Payments to creditors     0.00
      Reserves                  0.00
      Surplus to the company    0.00
      Proceeds                500.00

      """)
  })
}
