// How tall each page may be.

// The heights that a page may have, in pixels. The last page of a picture may be below its min.
pub data PageHeight { max: Int, min: Int = 1 }

// The heights that a page may have. The first page is page 0.
pub spec fn height_of(heights: [PageHeight], page: Int) -> PageHeight {
  require heights.size > 0, page >= 0

  heights[min(page, heights.size - 1)]
}
