// Finds the least covered spot for a new window, rescues windows when a screen disappears, and puts
// them back when it returns.

pub module

must only panic explicitly

import ./layout/geometry
import ./layout/screens

pub type Thickness = screens.Thickness

pub type Coordinate = geometry.Coordinate
pub type Length = geometry.Length
pub type Rect = geometry.Rect
pub type Edges = screens.Edges
pub type Screen = screens.Screen
pub type ScreenError = screens.ScreenError
pub type TitleBar = screens.TitleBar
