// How the claims of split follow from those of its stages.
part of pagecut

// Whether a cut is in the picture, doesn't understate its harm, and leaves just the room that the
// next page needs.
spec fn is_candidate(
  cut: Cut,
  ink: InkMap,
  header_map: HeaderMap,
  overlap: Int,
  min_gutter: Int,
) -> Bool {
  overlap_rows = if cut.harm > 0 { min(overlap, cut.top) } else { 0 }
  is_inside(cut, ink.height)
    and is_priced(cut, ink, min_gutter)
    and cut.lead == rows_of(header_map.at(cut.top)) + overlap_rows
}

spec fn are_seams_of(
  chosen: [Seam],
  cuts: [Cut],
  ink: InkMap,
  header_map: HeaderMap,
  overlap: Int,
  min_gutter: Int,
) -> Bool {
  chosen.size == cuts.size and every index, cut in cuts {
    is_seam_of(chosen[index], cut, ink, overlap, min_gutter)
      and (chosen[index].header?.height else 0) == rows_of(header_map.at(cut.top))
  }
}

spec fn make_allowed_pages(chosen: [Seam], heights: [PageHeight], rows: Int) -> Bool {
  require heights.size > 0

  every page in 0..=chosen.size {
    height = height_between(chosen, rows, page)
    allowed = height_of(heights, page)
    height <= allowed.max and (height >= allowed.min or page == chosen.size)
  }
}

proof fn seams_fit(
  cuts: [Cut],
  chosen: [Seam],
  heights: [PageHeight],
  ink: InkMap,
  header_map: HeaderMap,
  overlap: Size,
  min_gutter: Int,
) {
  require heights.size > 0 and divides(cuts, heights, ink.height)
  require every cut in cuts { is_candidate(cut, ink, header_map, overlap, min_gutter) }
  require are_seams_of(chosen, cuts, ink, header_map, overlap, min_gutter)
  claim are_seams(chosen, ink.width, ink.height)
  claim make_allowed_pages(chosen, heights, ink.height)

  prove every seam in chosen { seam.is_valid(ink.width) }
}
