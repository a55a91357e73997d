// Prices a backstrap-woven piece so that the weaver is paid for all of her hours. `Quote.new` makes
// a quote, and the quote's `prices` split each sale. examples/runner.stet is a whole program.

pub module

must only panic explicitly

import ./src/collective
import ./src/labor
import ./src/panels
import ./src/piece
import ./src/plan
import ./src/prices
import ./src/problem
import ./src/quote
import ./src/report
import ./src/sections
import ./src/threads
import ./src/units
import ./src/weaver
import ./src/yarn

// What a member and her collective enter.
pub type Piece = piece.Piece
pub type Stripe = piece.Stripe
pub type Layout = piece.Layout
pub type StripeGroup = piece.StripeGroup
pub type LayoutStripes = piece.LayoutStripes
pub type LayoutStripe = piece.LayoutStripe
pub type Band = piece.Band
pub type Colors = piece.Colors
pub type Weaver = weaver.Weaver
pub type Collective = collective.Collective
pub type YarnPrice = collective.YarnPrice

// A quote and its parts, or the reason why there's none.
pub type Quote = quote.Quote
pub type Panels = panels.Panels
pub type PanelGroup = panels.PanelGroup
pub type Threads = threads.Threads
pub type ColorCount = threads.ColorCount
pub type Plan = plan.Plan
pub type PanelPlan = plan.PanelPlan
pub type Run = plan.Run
pub type SharedColor = sections.SharedColor
pub type Yarn = yarn.Yarn
pub type Purchase = yarn.Purchase
pub type Labor = labor.Labor
pub type BandTime = labor.BandTime
pub type Prices = prices.Prices
pub type Problem = problem.Problem

// A sale, or its refusal.
pub type Channel = prices.Channel
pub type Sale = prices.Sale
pub type Unaffordable = prices.Unaffordable

// The units, each followed by the ranges that fields allow of it.
pub type Cm = units.Cm
pub type Length = units.Length
pub type Allowance = units.Allowance
pub type PerCm = units.PerCm
pub type Density = units.Density
pub type Percent = units.Percent
pub type Surcharge = units.Surcharge
pub type Share = units.Share
pub type Discount = units.Discount
pub type Coverage = units.Coverage
pub type PerHour = units.PerHour
pub type Speed = units.Speed
pub type Money = units.Money
pub type Amount = units.Amount
pub type Rate = units.Rate
pub type Count = units.Count
pub type Minutes = units.Minutes

// Lays out a quote as plain text, for a weaver to read.
pub fn describe(quote: Quote) -> Text {
  claim never panics

  report.describe(quote)
}

// Lays out who gets what in a sale.
pub fn describe_sale(sale: Sale) -> Text {
  claim never panics

  report.describe_sale(sale)
}
