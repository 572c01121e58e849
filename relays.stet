// Switches a relay matrix so that every path breaks before its replacement makes, and counts each
// relay's closures.

pub module

part device

import io
import ./journal
import ./layout
import ./plan
import ./routing
import ./wear_file

pub type Connection = layout.Connection
pub type Layout = layout.Layout
pub type LayoutError = layout.LayoutError
pub type Refusal = layout.Refusal
pub type Relay = routing.Relay
pub type Command = plan.Command
pub type Step = plan.Step
pub type DamagedWearFile = journal.DamagedWearFile
pub type InUse = wear_file.InUse
