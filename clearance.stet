// Decides which buyers may receive a plantation's bananas. This is all that another project sees.
// Parse or build Records, make a Plantation of them, and ask that about its lots or harvests.
pub module

import json
import ./src/blockers
import ./src/buyers
import ./src/clearance as deciding
import ./src/evidence
import ./src/inspectors
import ./src/orders
import ./src/outlines
import ./src/problems
import ./src/records
import ./src/screens
import ./src/verdicts
import ./src/waiting

// Reads records from JSON, in the form that README.md describes.
pub fn parse(source: [u8]) -> Records fails json.Error { records.parse(source) }

pub type Plantation = deciding.Plantation

// Clears many of a Plantation's lots, and is much quicker if they share harvests.
pub type Inspector = inspectors.Inspector

// Why a Plantation refuses its records.
pub type Problem = problems.Problem
pub type Kind = problems.Kind

// The records.
pub type Records = records.Records
pub type Product = records.Product
pub type Block = records.Block
pub type Treatment = records.Treatment
pub type Harvest = records.Harvest
pub type TankEntry = records.TankEntry
pub type TankEvent = records.TankEvent
pub type LabTest = records.LabTest
pub type Reading = records.Reading
pub type Stage = evidence.Stage
pub type Lot = records.Lot
pub type BuyerTerms = records.BuyerTerms
pub type Testing = buyers.Testing

// The answers.
pub type Clearance = deciding.Clearance
pub type Verdict = verdicts.Verdict
pub type Blocker = blockers.Blocker
pub type Breach = blockers.Breach
pub type Reason = blockers.Reason
pub type Screen = screens.Screen
pub type Exposure = evidence.Exposure
pub type Source = evidence.Source
pub type LabResult = evidence.LabResult
pub type NeededTest = waiting.NeededTest
pub type Order = orders.Order

// The names and numbers in both.
pub type Name = records.Name
pub type Names = records.Names
pub type Amount = records.Amount
pub type Grams = evidence.Grams
pub type Residue = evidence.Residue
pub type Day = evidence.Day
pub type Days = buyers.Days
pub type ScreenDays = buyers.ScreenDays
pub type BunchDays = records.BunchDays
pub type Coordinate = outlines.Coordinate
pub type Distance = outlines.Distance
pub type Point = outlines.Point
pub type Corners = outlines.Corners
