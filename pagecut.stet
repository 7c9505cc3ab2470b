// Finds safe places to divide a tall picture into pages. Start with `split`.

pub module

import ./src/background
import ./src/ink { InkMap }
import ./src/pages { Seam, lay_out, times_printed }
import ./src/pictures
import ./src/plan { Cut, choose_cuts }
import ./src/straight { straight_cuts }

pub type Picture = pictures.Picture
pub type Rect = pictures.Rect
pub type WrongSize = pictures.WrongSize
pub type PageHeight = plan.PageHeight
pub type Page = pages.Page
pub type Region = pages.Region

pub const default_tolerance: u8 = 16

pub data Options {
  // Rectangles that no cut may pass through. Any part that's outside the picture is ignored.
  protected: List<Rect> = [],
  // The paper's brightness, which is estimated if it isn't given.
  background: u8? = none,
  // How far a pixel's brightness may be from the background's without being ink.
  tolerance: u8 = default_tolerance,
}

pub type SplitError =
  | no_heights
  | bad_height(index: Int)  // Its min is below 1, or above its max.
  | stuck(row: Int)         // No pages of the allowed heights get any further down than this row.

SplitError is Shown {
  fn text(self) -> Text {
    match self {
      :no_heights => "no page heights were given"
      :bad_height(index) => "page height {index} needs a min from 1 to its max"
      :stuck(row) => "what follows row {row} can't be divided into pages of the allowed heights"
    }
  }
}

// Estimates the brightness of the picture's paper, which may be dark.
pub fn estimate_background(picture: Picture, tolerance: u8 = default_tolerance) -> u8 {
  background.estimate_background(picture, tolerance)
}

// Divides a picture into pages. Each page takes the next of the heights, and the last of those is
// used for all the rest. A picture with no pixels has no pages.
pub fn split(picture: Picture, heights: [PageHeight], options: Options = Options {}) -> List<Page>
    fails SplitError {
  // Each of the picture's pixels is on exactly one page, and nothing else is on any.
  claim if succeeds {
    every x: Int, y: Int {
      times_printed(result, x, y) == Int(0 <= x < picture.width and 0 <= y < picture.height)
    }
  }

  // This holds because it's checked at the end of every call.
  claim if succeeds { all_fit(result, heights) }

  check_heights(heights)
  if picture.pixels.is_empty() { return [] }

  paper = options.background else estimate_background(picture, options.tolerance)
  var ink = InkMap.new(picture, paper, options.tolerance)
  for rect in options.protected { ink.protect(rect) }
  page_height = min(typical_height(heights), picture.height)
  cuts = choose_cuts(straight_cuts(ink, page_height), heights, picture.height) catch e {
    fail SplitError.stuck(e.row)
  }

  laid_out = lay_out(picture.width, picture.height, cuts.map(cut => seam_of(cut, ink)))
  if not all_fit(laid_out, heights) { panic("the cuts that were chosen make a page too tall") }
  laid_out
}

fn check_heights(heights: [PageHeight]) {
  if heights.is_empty() { fail SplitError.no_heights }
  if heights.find_where(height => not (1 <= height.min <= height.max)) is some(index) {
    fail SplitError.bad_height(index)
  }
}

// The height that sets the scale of things. It leaves out a first page that others follow, since
// that may be only the space that's left under something else.
fn typical_height(heights: [PageHeight]) -> Int {
  heights[1..].map(height => height.max).min() else heights[0].max
}

fn seam_of(cut: Cut, ink: InkMap) -> Seam {
  Seam { rows: List.filled(ink.width, cut.top), end: cut.bottom, origin: cut.origin() }
}

// Whether each page is within its height, and each of its regions is within the page.
fn all_fit(laid_out: [Page], heights: [PageHeight]) -> Bool {
  every index, page in laid_out {
    page.height <= heights[min(index, heights.size - 1)].max
      and page.regions.all(region => 0 <= region.page_y <= page.height - region.source.height)
  }
}
