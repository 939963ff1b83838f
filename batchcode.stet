// Serves many reads of one busy drive at once, by combining parity from drives that would otherwise
// sit idle.
//
// Choose a Layout, store your data in a Mirror, make requests, and call serve_round.

pub module

import ./src/block
import ./src/catch_up
import ./src/comparison
import ./src/drive_set
import ./src/event
import ./src/layout
import ./src/mirror
import ./src/mirror_error
import ./src/plan
import ./src/reply
import ./src/request
import ./src/waits

pub type Drive = drive_set.Drive
pub type Layout = layout.Layout
pub type LayoutError = layout.LayoutError

pub type Mirror = mirror.Mirror
pub type MirrorError = mirror_error.MirrorError
pub type Block = block.Block
pub type Urgency = request.Urgency
pub type Round = mirror.Round
pub type Reply = reply.Reply
pub type Read = plan.Read
pub type CaughtUp = catch_up.CaughtUp

pub type Event = event.Event
pub type Comparison = comparison.Comparison
pub type Outcome = comparison.Outcome
pub type Waits = waits.Waits
