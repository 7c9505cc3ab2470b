// The sizes that the search for cuts goes by, in pixels.

// The options' sizes, once their defaults are settled.
pub data Sizes {
  page_height: Size,  // "A page", which sets the scale of things.
  overlap: Size,
  min_gutter: Size,
  max_step: Size,
}

// README.md's S, which is a hundredth of a page, rounded up. It's the most for a mark's height
// beside a tight cut, a tight step's distance from a clean cut, a rule's height and an upright's
// width.
pub fn small_size_of(page_height: Size) -> Size { page_height.ceil_div(100) }
