// How the claims of split follow from those of its stages.
part of pagecut

// Whether a cut is in the picture, doesn't understate its harm, and leaves just the room that the
// next page needs.
spec fn is_candidate(
  cut: Cut,
  ink: InkMap,
  header_map: HeaderMap,
  overlap: Int,
  min_gutter: Int,
) -> Bool {
  overlap_rows = if cut.harm > 0 { min(overlap, cut.top) } else { 0 }
  is_inside(cut, ink.height)
    and is_priced(cut, ink, min_gutter)
    and cut.lead == rows_of(header_map.at(cut.top)) + overlap_rows
}

spec fn is_rect_of(rect: Rect?, header: Header?, width: Int) -> Bool {
  source = rect else return header is none
  source.x == 0
    and source.width == width
    and header?.top == source.y
    and source.height == rows_of(header)
}

spec fn are_seams_of(
  chosen: [Seam],
  cuts: [Cut],
  ink: InkMap,
  header_map: HeaderMap,
  overlap: Int,
  min_gutter: Int,
) -> Bool {
  chosen.size == cuts.size and every index, cut in cuts {
    is_seam_of(chosen[index], cut, ink, overlap, min_gutter)
      and is_rect_of(chosen[index].header, header_map.at(cut.top), ink.width)
  }
}

spec fn make_allowed_pages(chosen: [Seam], heights: [PageHeight], rows: Int) -> Bool {
  require heights.size > 0

  every page in 0..=chosen.size {
    height = height_between(chosen, rows, page)
    allowed = height_of(heights, page)
    height <= allowed.max and (height >= allowed.min or page == chosen.size)
  }
}

proof fn seams_fit(
  cuts: [Cut],
  chosen: [Seam],
  heights: [PageHeight],
  ink: InkMap,
  header_map: HeaderMap,
  overlap: Size,
  min_gutter: Int,
) {
  require heights.size > 0 and divides(cuts, heights, ink.height)
  require every cut in cuts { is_candidate(cut, ink, header_map, overlap, min_gutter) }
  require are_seams_of(chosen, cuts, ink, header_map, overlap, min_gutter)
  claim are_seams(chosen, ink.width, ink.height)
  claim make_allowed_pages(chosen, heights, ink.height)
}

spec fn shows_ink(ink: InkMap, picture: Picture, paper: Int, tolerance: Int) -> Bool {
  ink.width == picture.width and ink.height == picture.height and every x: Int, y: Int {
    ink.is_inked(x, y) == picture.has_ink(paper, tolerance, x, y)
  }
}

// Whether an inked pixel below a seam touches this inked pixel above it.
spec fn severs(job: Job, seam: Seam, x: Int, y: Int, near_x: Int, near_y: Int) -> Bool {
  require seam.rows.size == job.picture.width

  job.has_ink(x, y)
    and job.has_ink(near_x, near_y)
    and x - 1 <= near_x <= x + 1
    and y - 1 <= near_y <= y + 1
    and y >= seam.rows[x]
    and near_y < seam.rows[near_x]
}

spec fn declares_ink(job: Job, seam: Seam) -> Bool {
  seam.rows.size == job.picture.width
    and seam.overlap_rows.size == seam.rows.size
    and every x: Int, y: Int, near_x: Int, near_y: Int {
      if severs(job, seam, x, y, near_x, near_y) {
        seam.crosses_ink and y == seam.rows[x] and seam.overlap_rows[x] == max(y - job.overlap, 0)
      }
    }
}

// A seam steps only in a gutter, so it can't part two pixels that are side by side.
proof fn seam_declares_ink(job: Job, seam: Seam, cut: Cut, ink: InkMap, min_gutter: Int) {
  require min_gutter >= 1 and shows_ink(ink, job.picture, job.paper, job.options.tolerance)
  require is_seam_of(seam, cut, ink, job.overlap, min_gutter)
  claim declares_ink(job, seam)

  prove every x: Int, y: Int, near_x: Int, near_y: Int {
    if severs(job, seam, x, y, near_x, near_y) { y == seam.rows[x] and ink.is_crossed(x, y) }
  } by {
    // Both pixels are ink within a row of the cut, so neither is in a gutter.
    band = Band { top: cut.top, bottom: cut.bottom, min_gutter }
    prove not band.is_open(ink, x) and not band.is_open(ink, near_x)
    prove seam.rows[x] == seam.rows[near_x]
  }
}

proof fn pages_declare_ink(job: Job, chosen: [Seam], laid_out: [Page]) {
  spec (width, height) = (job.picture.width, job.picture.height)

  require are_seams(chosen, width, height) and are_laid_out(laid_out, chosen, width, height)
  require every seam in chosen { declares_ink(job, seam) }

  claim job.declares_crossed_ink(laid_out)

  prove every page in 0..laid_out.size {
    every earlier in 0..page {
      every x: Int, y: Int {
        if laid_out[earlier].shows(:body, x, y) { 0 <= x < width and y < chosen[page - 1].rows[x] }
      }
    }
  }
}

// Whether a rectangle closes any gutter, and its left edge forbids any cut.
spec fn guards(ink: InkMap, rect: Rect) -> Bool {
  every x: Int, y: Int {
    if rect.contains(x, y) and x < ink.width and y < ink.height {
      not ink.is_free(x, y) and (x > rect.x or y == rect.y or ink.is_barred(x, y))
    }
  }
}

// Whether each protected rectangle is all on one side of a seam.
spec fn misses_protected(job: Job, seam: Seam) -> Bool {
  seam.rows.size == job.picture.width and every rect: Rect, x: Int, y: Int {
    if job.protects(rect)
        and rect.contains(x, y)
        and x < job.picture.width
        and y < job.picture.height {
      (y < seam.rows[x]) == (rect.y < seam.rows[rect.x])
    }
  }
}

proof fn seam_misses_protected(job: Job, seam: Seam, cut: Cut, ink: InkMap, min_gutter: Int) {
  require min_gutter >= 1 and ink.width == job.picture.width and ink.height == job.picture.height
  require every rect: Rect {
    if job.protects(rect) { guards(ink, rect) }
  }

  require is_inside(cut, ink.height) and cut.harm < ink.barred_harm()
  require is_seam_of(seam, cut, ink, job.overlap, min_gutter)
  claim misses_protected(job, seam)

  prove every rect: Rect, x: Int, y: Int {
    if job.protects(rect) and rect.contains(x, y) and x < ink.width and y < ink.height {
      (y < seam.rows[x]) == (rect.y < seam.rows[rect.x])
    }
  } by {
    // A seam that's near a rectangle is level all along it, as there's no gutter to step in.
    if rect.y < cut.bottom and cut.top < rect.y + rect.height {
      band = Band { top: cut.top, bottom: cut.bottom, min_gutter }
      prove every along in rect.x..=x {
        not ink.is_free(along, max(rect.y, cut.top)) and not band.is_open(ink, along)
      }

      prove every along in rect.x..x + 1 { seam.rows[along] == seam.rows[rect.x] }
    }
  }
}

// The straight candidates at these rows.
spec fn rival_at(rows: [Size], candidates: [Cut], ink: InkMap) -> [Cut] {
  rows.map(row => straight_at(row, candidates, ink))
}

spec fn straight_at(row: Int, candidates: [Cut], ink: InkMap) -> Cut {
  candidates.first_where(cut => cut.top == row and is_straight(cut, ink))
    else Cut { top: 0, bottom: 0 }
}

// Whether the planner has to do as well as these cuts, which are harmless if the rows are clean.
spec fn is_rival(job: Job, rows: [Size], rival: [Cut], candidates: [Cut]) -> Bool {
  job.heights.size > 0
    and rival.size == rows.size
    and divides(rival, job.heights, job.picture.height)
    and (every cut in rival { is_offered(cut, candidates) })
    and (total_harm(rival) == 0 or any row in rows { job.crosses_ink(row) })
}

proof fn division_is_a_rival(
  job: Job,
  rows: [Size],
  candidates: [Cut],
  ink: InkMap,
  header_map: HeaderMap,
  min_gutter: Int,
) {
  spec is_blank = job.picture.blank_rows(job.paper, job.options.tolerance)

  require job.is_divided_at(rows) and shows_ink(ink, job.picture, job.paper, job.options.tolerance)
  require every x: Int, y: Int {
    if ink.is_barred(x, y) { job.crosses_protected(y) }
  }

  require every row in 0..ink.height {
    header_map.at(row) == header_at(job.options.headers, is_blank, row)
  }

  require every cut in candidates { is_candidate(cut, ink, header_map, job.overlap, min_gutter) }
  require has_straight_cuts(candidates, ink)

  claim is_rival(job, rows, rival_at(rows, candidates, ink), candidates)

  rival = rival_at(rows, candidates, ink)
  prove every page, row in rows {
    cut = rival[page]
    candidates.has(cut)
      and cut.top == row
      and cut.bottom == row
      and cut.lead == job.repeated_at(row)
      and (cut.harm != 0) == job.crosses_ink(row)
  } by {
    prove 0 < row < ink.height and not job.crosses_protected(row)
    prove ink.harm_along(row, 0, ink.width) < ink.barred_harm()
    prove (ink.harm_along(row, 0, ink.width) > 0) == job.crosses_ink(row)
    found = straight_at(row, candidates, ink)
    prove candidates.has(found) and found.top == row and is_straight(found, ink)
  }
}
