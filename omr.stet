// Reads pencil-marked answer sheets from the bytes of a line of light sensors.

pub module

import ./core/layout

pub type Layout = layout.Layout
pub type LayoutError = layout.LayoutError
pub type Position = layout.Position
pub type Width = layout.Width
pub type Count = layout.Count
