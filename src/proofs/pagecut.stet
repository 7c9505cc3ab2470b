// How the claims of split follow from those of its stages.
part of pagecut

spec fn is_rect_of(rect: Rect?, header: Header?, width: Int) -> Bool {
  source = rect else return header is none
  source.x == 0
    and source.width == width
    and header?.top == source.y
    and source.height == rows_of(header)
}

spec fn are_seams_of(
  chosen: [Seam],
  cuts: [Cut],
  gaps: [Size],
  ink: InkMap,
  header_map: HeaderMap,
  overlap: Int,
  min_gutter: Int,
) -> Bool {
  chosen.size == cuts.size and gaps.size == cuts.size and every index, cut in cuts {
    is_seam_of(chosen[index], cut, ink, overlap, min_gutter)
      and is_rect_of(chosen[index].header, header_map.at(cut.top), ink.width)
      and chosen[index].gap == gaps[index]
  }
}

spec fn make_allowed_pages(chosen: [Seam], heights: [PageHeight], rows: Int) -> Bool {
  require heights.size > 0

  every page in 0..=chosen.size {
    height = height_between(chosen, rows, page)
    allowed = height_of(heights, page)
    height <= allowed.max and (height >= allowed.min or page == chosen.size)
  }
}

// Whether each header's gap is whole, unless its page is exactly its max tall.
spec fn keep_gaps(chosen: [Seam], heights: [PageHeight], rows: Int, gap: Int) -> Bool {
  require heights.size > 0

  every index, seam in chosen {
    seam.header is none
      or seam.gap == gap
      or height_between(chosen, rows, index + 1) == height_of(heights, index + 1).max
  }
}

// Whether each page has at least a row of its own all the way across.
spec fn are_apart(chosen: [Seam], rows: Int) -> Bool {
  every index, seam in chosen {
    seam.end < rows and every row in seam.rows { (chosen.get(index - 1)?.end else 0) < row }
  }
}

proof fn seams_fit(
  cuts: [Cut],
  gaps: [Size],
  chosen: [Seam],
  heights: [PageHeight],
  ink: InkMap,
  header_map: HeaderMap,
  overlap: Size,
  min_gutter: Int,
) {
  require heights.size > 0 and divides(cuts, heights, ink.height)
  require every height in heights { height.min <= height.max }
  require are_kept_gaps(gaps, cuts, heights, ink.height)
  require every cut in cuts { is_candidate(cut, ink, header_map, overlap, min_gutter) }
  require are_seams_of(chosen, cuts, gaps, ink, header_map, overlap, min_gutter)
  claim are_seams(chosen, ink.width, ink.height) and are_apart(chosen, ink.height)
  claim make_allowed_pages(chosen, heights, ink.height)
  claim keep_gaps(chosen, heights, ink.height, header_map.gap)
}

spec fn shows_ink(ink: InkMap, picture: Picture, background: Int, tolerance: Int) -> Bool {
  ink.width == picture.width and ink.height == picture.height and every x: Int, y: Int {
    ink.is_inked(x, y) == picture.has_ink(background, tolerance, x, y)
  }
}

// Whether what the map takes for detail is just the ink that's counted.
spec fn counts(ink: InkMap, job: Job, counted: Counted) -> Bool {
  every x: Int, y: Int { ink.is_detail(x, y) == job.has(counted, x, y) }
}

// Whether the maps are of this job's picture, headers and protected rectangles.
spec fn are_maps_of(ink: InkMap, header_map: HeaderMap, job: Job) -> Bool {
  shows_ink(ink, job.picture, job.background, job.options.tolerance)
    and (counts(ink, job, :all_ink) or counts(ink, job, :detail))
    and (every rect: Rect { not job.protects(rect) or guards(ink, rect) })
    and (every x: Int, y: Int { not ink.is_barred(x, y) or job.crosses_protected(y) })
    and header_map.rows() == ink.height
    and header_map.gap == job.options.header_gap
    and every row in 0..ink.height {
      header_map.at(row) == header_at(job.options.headers, job.lacks_detail(), row)
    }
}

// Whether a counted pixel below a seam touches this one above it.
spec fn severs(
  job: Job,
  counted: Counted,
  seam: Seam,
  x: Int,
  y: Int,
  near_x: Int,
  near_y: Int,
) -> Bool {
  require seam.rows.size == job.picture.width

  job.has(counted, x, y)
    and job.has(counted, near_x, near_y)
    and x - 1 <= near_x <= x + 1
    and y - 1 <= near_y <= y + 1
    and y >= seam.rows[x]
    and near_y < seam.rows[near_x]
}

spec fn declares(job: Job, counted: Counted, seam: Seam) -> Bool {
  seam.rows.size == job.picture.width
    and seam.overlap_rows.size == seam.rows.size
    and every x: Int, y: Int, near_x: Int, near_y: Int {
      if severs(job, counted, seam, x, y, near_x, near_y) {
        seam.crosses_detail
          and y == seam.rows[x]
          and seam.overlap_rows[x] == max(y - job.overlap, 0)
      }
    }
}

// A seam steps only in a gutter, so it can't part two pixels that are side by side.
proof fn seam_declares(
  job: Job,
  counted: Counted,
  seam: Seam,
  cut: Cut,
  ink: InkMap,
  min_gutter: Int,
) {
  require min_gutter >= 1 and ink.width == job.picture.width
  require is_seam_of(seam, cut, ink, job.overlap, min_gutter)
  claim if counts(ink, job, counted) or counts(ink, job, :all_ink) { declares(job, counted, seam) }

  if not (counts(ink, job, counted) or counts(ink, job, :all_ink)) { return }
  prove every x: Int, y: Int, near_x: Int, near_y: Int {
    if severs(job, counted, seam, x, y, near_x, near_y) {
      y == seam.rows[x] and ink.is_crossed(x, y)
    }
  } by {
    // Both pixels are ink within a row of the cut, so neither is in a gutter.
    band = Band { top: cut.top, bottom: cut.bottom, min_gutter }
    prove not band.is_open(ink, x) and not band.is_open(ink, near_x)
    prove seam.rows[x] == seam.rows[near_x]
  }
}

proof fn pages_declare(job: Job, counted: Counted, chosen: [Seam], laid_out: [Page]) {
  spec (width, height) = (job.picture.width, job.picture.height)

  require are_seams(chosen, width, height) and are_laid_out(laid_out, chosen, width, height)

  claim if every seam in chosen { declares(job, counted, seam) } {
    job.declares_crossed(counted, laid_out)
  }

  prove every page in 0..laid_out.size {
    every earlier in 0..page {
      every x: Int, y: Int {
        if laid_out[earlier].shows(:body, x, y) { 0 <= x < width and y < chosen[page - 1].rows[x] }
      }
    }
  }
}

// Whether a seam severs detail if it says so, and otherwise repeats none.
spec fn declares_nothing_else(job: Job, seam: Seam) -> Bool {
  seam.rows.size == job.picture.width
    and seam.overlap_rows.size == seam.rows.size
    and if seam.crosses_detail {
      any x in 0..seam.rows.size {
        any near_x in x - 1..=x + 1 {
          severs(job, :detail, seam, x, seam.rows[x], near_x, seam.rows[x] - 1)
        }
      }
    } else {
      every x, row in seam.rows {
        every y in seam.overlap_rows[x]..row { not job.has(:detail, x, y) }
      }
    }
}

proof fn seam_declares_nothing_else(
  job: Job,
  seam: Seam,
  cut: Cut,
  ink: InkMap,
  header_map: HeaderMap,
  min_gutter: Int,
) {
  require min_gutter >= 1 and ink.width == job.picture.width
  require counts(ink, job, :all_ink) or counts(ink, job, :detail)
  require is_candidate(cut, ink, header_map, job.overlap, min_gutter)
  require is_seam_of(seam, cut, ink, job.overlap, min_gutter)
  claim if counts(ink, job, :detail) or not seam.crosses_detail { declares_nothing_else(job, seam) }

  // The seam is level where detail touches across it, since neither pixel is in a gutter.
  prove every x, row in seam.rows {
    every near_x in x - 1..=x + 1 {
      if ink.is_detail(x, row) and ink.is_detail(near_x, row - 1) { seam.rows[near_x] == row }
    }
  }
}

proof fn pages_declare_nothing_else(job: Job, chosen: [Seam], laid_out: [Page]) {
  spec (width, height) = (job.picture.width, job.picture.height)

  require are_seams(chosen, width, height) and are_laid_out(laid_out, chosen, width, height)
  require are_apart(chosen, height) and every seam in chosen { declares_nothing_else(job, seam) }

  claim job.declares_nothing_else(laid_out)

  prove every index, seam in chosen {
    every x, row in seam.rows {
      every near_x in x - 1..=x + 1 {
        if severs(job, :detail, seam, x, row, near_x, row - 1) {
          laid_out[index + 1].shows(:body, x, row)
            and laid_out[index].shows(:body, near_x, row - 1)
            and job.is_severed(:detail, laid_out, index + 1, x, row)
        }
      }
    }
  }
}

// Whether a rectangle closes any gutter, and its left edge forbids any cut.
spec fn guards(ink: InkMap, rect: Rect) -> Bool {
  every x: Int, y: Int {
    if rect.contains(x, y) and x < ink.width and y < ink.height {
      not ink.is_free(x, y) and (x > rect.x or y == rect.y or ink.is_barred(x, y))
    }
  }
}

// Whether each protected rectangle is all on one side of a seam.
spec fn misses_protected(job: Job, seam: Seam) -> Bool {
  seam.rows.size == job.picture.width and every rect: Rect, x: Int, y: Int {
    if job.protects(rect)
        and rect.contains(x, y)
        and x < job.picture.width
        and y < job.picture.height {
      (y < seam.rows[x]) == (rect.y < seam.rows[rect.x])
    }
  }
}

proof fn seam_misses_protected(job: Job, seam: Seam, cut: Cut, ink: InkMap, min_gutter: Int) {
  require min_gutter >= 1 and ink.width == job.picture.width and ink.height == job.picture.height
  require every rect: Rect {
    if job.protects(rect) { guards(ink, rect) }
  }

  require is_inside(cut, ink.height) and cut.harm < ink.barred_harm()
  require is_seam_of(seam, cut, ink, job.overlap, min_gutter)
  claim misses_protected(job, seam)

  prove every rect: Rect, x: Int, y: Int {
    if job.protects(rect) and rect.contains(x, y) and x < ink.width and y < ink.height {
      (y < seam.rows[x]) == (rect.y < seam.rows[rect.x])
    }
  } by {
    // A seam that's near a rectangle is level all along it, as there's no gutter to step in.
    if rect.y < cut.bottom and cut.top < rect.y + rect.height {
      band = Band { top: cut.top, bottom: cut.bottom, min_gutter }
      prove every along in rect.x..=x {
        not ink.is_free(along, max(rect.y, cut.top)) and not band.is_open(ink, along)
      }

      prove every along in rect.x..x + 1 { seam.rows[along] == seam.rows[rect.x] }
    }
  }
}

// What holds of a seam, whichever ink the map counts.
spec fn is_sound(job: Job, seam: Seam) -> Bool {
  declares(job, :detail, seam)
    and misses_protected(job, seam)
    and (seam.header is not some(rect) or job.is_header(rect))
}

// What depends on that.
spec fn is_as_counted(job: Job, seam: Seam, ink: InkMap) -> Bool {
  (declares(job, :all_ink, seam) or not counts(ink, job, :all_ink))
    and (declares_nothing_else(job, seam)
      or (seam.crosses_detail and not counts(ink, job, :detail)))
}

// The straight candidates at these rows.
spec fn rival_at(
  rows: [Size],
  candidates: [Cut],
  ink: InkMap,
  header_map: HeaderMap,
  overlap: Int,
) -> [Cut] {
  rows.map(row => straight_at(row, candidates, ink, header_map, overlap))
}

spec fn straight_at(
  row: Int,
  candidates: [Cut],
  ink: InkMap,
  header_map: HeaderMap,
  overlap: Int,
) -> Cut {
  candidates.first_where(cut => is_plain_at(cut, row, ink, header_map, overlap))
    else Cut { top: 0, bottom: 0 }
}

// Whether the planner has to do as well as these cuts, which are harmless if they cross no detail.
spec fn is_rival(job: Job, rows: [Size], rival: [Cut], candidates: [Cut]) -> Bool {
  job.heights.size > 0
    and rival.size == rows.size
    and divides(rival, job.heights, job.picture.height)
    and (every cut in rival { is_offered(cut, candidates) })
    and (total_harm(rival) == 0 or any row in rows { job.crosses(:detail, row) })
}

// Whether straight cuts at these rows divide the picture, and the map has their right harm.
spec fn is_division_on(ink: InkMap, job: Job, rows: [Size]) -> Bool {
  job.is_divided_cleanly_at(rows) or (job.is_divided_at(rows) and counts(ink, job, :detail))
}

proof fn harm_shows_crossing(job: Job, ink: InkMap, header_map: HeaderMap, row: Int) {
  require are_maps_of(ink, header_map, job) and 0 < row < ink.height
  claim (ink.harm_along(row, 0, ink.width) >= ink.barred_harm()) == job.crosses_protected(row)
  claim job.crosses(:all_ink, row) or not job.crosses(:detail, row)
  claim every counted: Counted {
    if counts(ink, job, counted) and not job.crosses_protected(row) {
      (ink.harm_along(row, 0, ink.width) > 0) == job.crosses(counted, row)
    }
  }

  prove every rect: Rect {
    if job.protects(rect)
        and rect.width > 0
        and rect.x < ink.width
        and rect.y < row < rect.y + rect.height {
      ink.harm_along(row, 0, ink.width) >= ink.barred_harm()
    }
  } by {
    prove ink.is_barred(rect.x, row) and ink.harm_at(rect.x, row) == ink.barred_harm()
  }
}

proof fn division_is_a_rival(
  job: Job,
  rows: [Size],
  candidates: [Cut],
  limit: Int,
  ink: InkMap,
  header_map: HeaderMap,
) {
  require is_division_on(ink, job, rows) and are_maps_of(ink, header_map, job)
  require has_plain_cuts(candidates, limit, ink, header_map, job.overlap)
  require limit == ink.barred_harm() or (limit == 1 and job.is_divided_cleanly_at(rows))
  claim is_rival(job, rows, rival_at(rows, candidates, ink, header_map, job.overlap), candidates)

  rival = rival_at(rows, candidates, ink, header_map, job.overlap)
  prove every page, row in rows {
    cut = rival[page]
    candidates.has(cut)
      and cut.top == row
      and cut.bottom == row
      and cut.lead.rows() == job.repeated_at(row) + cut.lead.gap
      and cut.lead.gap == job.gap_at(row)
      and (cut.harm != 0) == job.crosses(:detail, row)
  } by {
    harm_shows_crossing(job, ink, header_map, row)
    found = straight_at(row, candidates, ink, header_map, job.overlap)
    prove candidates.has(found) and is_plain_at(found, row, ink, header_map, job.overlap)
  }
}

// Harmless straight cuts are in blank bands, if the map counts all ink.
proof fn harmless_cuts_are_clean(job: Job, cuts: [Cut], ink: InkMap, header_map: HeaderMap) {
  require are_maps_of(ink, header_map, job) and counts(ink, job, :all_ink)
  require job.heights.size > 0 and divides(cuts, job.heights, ink.height)
  require every cut in cuts {
    is_inside(cut, ink.height)
      and cut.harm == 0
      and is_plain_at(cut, cut.top, ink, header_map, job.overlap)
  }

  claim job.is_divided_cleanly_at(cuts.map(cut => cut.top))

  prove every cut in cuts {
    not job.crosses_protected(cut.top)
      and not job.crosses(:all_ink, cut.top)
      and cut.lead.rows() == job.repeated_at(cut.top) + cut.lead.gap
      and cut.lead.gap == job.gap_at(cut.top)
  } by {
    harm_shows_crossing(job, ink, header_map, cut.top)
  }
}
