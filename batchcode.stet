// Serves many reads of one busy drive at once, by combining parity from drives that would otherwise
// sit idle.

pub module

import ./src/layout

pub type Layout = layout.Layout
pub type LayoutError = layout.LayoutError
