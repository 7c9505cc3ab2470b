// The sizes that the search for cuts goes by, in pixels.

// The options' sizes, once their defaults are settled.
pub data Sizes {
  page_height: Size,  // "A page", which sets the scale of things.
  overlap: Size,
  min_gutter: Size,
  max_step: Size,
}
