// Distributes an insolvent company's assets among its creditors. Other projects see just this file.

pub module

import ./src/books
import ./src/collateral
import ./src/distribution
import ./src/estate
import ./src/money
import ./src/output
import ./src/report
import ./src/reserves
import ./src/subordination

// Works out who gets what. Fails if the estate contradicts itself.
pub fn distribute(entered: Estate) -> Distribution fails Problem {
  distribution.distribute(entered)
}

// Lays a distribution out for people to read.
pub fn render(found: Distribution) -> Text { report.render(found) }

// What the liquidator enters.
pub type Estate = estate.Estate
pub type Asset = estate.Asset
pub type Cost = estate.Cost
pub type Claim = estate.Claim
pub type Debt = estate.Debt
pub type Agreement = estate.Agreement
pub type Sent = estate.Sent
pub type Declared = estate.Declared
pub type Name = estate.Name
pub type Amount = money.Amount
pub type Money = money.Money
pub type Rate = money.Rate

// What comes back.
pub type Distribution = output.Distribution
pub type AssetLine = output.AssetLine
pub type Pledge = collateral.Pledge
pub type CostLine = output.CostLine
pub type ClassLine = output.ClassLine
pub type CentsOnTheDollar = output.CentsOnTheDollar
pub type ClaimLine = reserves.ClaimLine
pub type Allotment = reserves.Allotment
pub type Handover = subordination.Handover
pub type CreditorLine = output.CreditorLine

// Why an estate is refused.
pub type Problem = books.Problem
pub type Kind = books.Kind
