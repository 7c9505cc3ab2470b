// Finds safe places to divide a tall picture into pages.

pub module

import ./src/background
import ./src/pictures

pub type Picture = pictures.Picture
pub type Rect = pictures.Rect
pub type WrongSize = pictures.WrongSize

// How far a pixel's brightness may be from the background's before it counts as ink.
pub const default_tolerance: u8 = 16

// Estimates the brightness of the picture's paper, which may be dark.
pub fn estimate_background(picture: Picture, tolerance: u8 = default_tolerance) -> u8 {
  background.estimate_background(picture, tolerance)
}
