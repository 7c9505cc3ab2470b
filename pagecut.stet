// Finds safe places to divide a tall picture into pages. Start with `split`.

pub module

import ./src/backdrop { without_backdrop }
import ./src/background { blank_rows, estimate }
import ./src/candidates { has_plain_cuts, is_candidate, is_plain_at, lead_after }
import ./src/columns { Band }
import ./src/costs { add_costs }
import ./src/cuts { Cut, divides, is_in_order, is_inside, is_offered, total_harm }
import ./src/fill { fill_pages }
import ./src/gaps { are_kept_gaps, kept_gaps }
import ./src/headers { HeaderMap, header_at, rows_of }
import ./src/ink { Counted, InkMap }
import ./src/page_heights { height_of }
import ./src/pages { Seam, are_laid_out, are_seams, height_between, lay_out, times_printed }
import ./src/pictures
import ./src/plan { choose_cuts }
import ./src/recurring { recurring_header }
import ./src/seams { is_seam_of, seam_of }
import ./src/sizes { Sizes }
import ./src/stretching { choose_candidates }

part src/promises, src/proofs/pagecut

pub type Picture = pictures.Picture
pub type Rect = pictures.Rect
pub type WrongSize = pictures.WrongSize
pub type PageHeight = page_heights.PageHeight
pub type Header = headers.Header
pub type Page = pages.Page
pub type Region = pages.Region
pub type RegionKind = pages.RegionKind

pub const default_tolerance: u8 = 16

pub type GutterWidth = Size where it >= 1
pub type BackdropLength = Size where it >= 2

// Sizes are in pixels. Those that are left out grow with the page, so they suit any resolution.
pub data Options {
  // Rectangles that no cut may pass through. Any part that's outside the picture is ignored.
  protected: List<Rect> = [],
  // Each is kept whole, and printed again on the pages that begin among the rows that it heads.
  headers: List<Header> = [],
  // The empty rows to leave below a header that's repeated. They count toward the page's height,
  // but give way where they'd bring a refusal, more ink crossed or more tight cuts.
  header_gap: Size = 0,
  // Whether cuts favor the places just above what find_headers finds. That alone repeats nothing.
  seek_headers: Bool = true,
  // The brightness of the picture's paper, which is estimated if it isn't given.
  background: u8? = none,
  // How far a pixel's brightness may be from the background's without being ink.
  tolerance: u8 = default_tolerance,
  // The rows to repeat where a cut crosses detail. By default it's a fiftieth of a page.
  overlap: Size? = none,
  // The least blank space that separates two columns. By default it's an eightieth of the width.
  min_gutter: GutterWidth? = none,
  // The most rows between a cut's highest and lowest parts, where 0 keeps every cut straight. The
  // search takes longer as this grows. By default it's an eighth of a page, or the width if less.
  max_step: Size? = none,
  // Whether to tell backdrop, such as a table's border or a panel, from the rest of the ink, which
  // is detail. Otherwise all ink is detail.
  seek_backdrop: Bool = false,
  // Ink is backdrop if it's in a horizontal or vertical line of this many pixels of exactly its
  // brightness. By default it's a twelfth of the width.
  min_backdrop: BackdropLength? = none,
}

pub type SplitError =
  | no_heights
  | bad_height(index: Int)  // Its min is below 1, or above its max.
  | bad_header(index: Int)  // It has no rows, or some that aren't in the picture.
  | stuck(row: Int)         // It found no pages of the allowed heights that get past this row.

SplitError is Shown {
  fn text(self) -> Text {
    match self {
      :no_heights => "no page heights were given"
      :bad_height(index) => "page height {index} needs a min from 1 to its max"
      :bad_header(index) => "header {index} needs at least one row, and all of them in the picture"
      :stuck(row) => "what follows row {row} can't be divided into pages of the allowed heights"
    }
  }
}

// Estimates the brightness of the picture's paper, which may be dark.
pub fn estimate_background(picture: Picture, tolerance: u8 = default_tolerance) -> u8 {
  claim never panics

  estimate(picture, tolerance)
}

// Finds a header that recurs pixel for pixel, with blank rows above and below it, and returns each
// occurrence. To have them printed again, pass them to `split` as Options.headers. It's a guess:
// any line that recurs far enough apart can pass for a header. A row with no detail counts as
// blank. Of the options, only the background, the tolerance and the two about backdrop matter here.
pub fn find_headers(picture: Picture, options: Options = Options {}) -> List<Header> {
  claim every header in result { header.top < header.bottom <= picture.height }
  claim never panics
  claim terminates

  if picture.pixels.is_empty() { return [] }
  background = background_of(picture, options)
  detail = if options.seek_backdrop { detail_of(picture, background, options) } else { picture }
  lacks_detail = blank_rows(detail, background, options.tolerance)
  recurring_header(picture, detail, lacks_detail, background, options.tolerance)
}

// Divides a picture into pages. Each page takes the next of the heights, and the last of those is
// used for all the rest. A picture with no pixels has no pages.
pub fn split(picture: Picture, heights: [PageHeight], options: Options = Options {}) -> List<Page>
    fails SplitError {
  spec job = Job {
    picture,
    heights,
    options,
    background: background_of(picture, options),
    overlap: overlap_of(picture, heights, options),
  }

  // Each of the picture's pixels is in exactly one page's body, and nothing else is in any.
  claim if succeeds {
    every x: Int, y: Int {
      times_printed(result, x, y) == Int(0 <= x < picture.width and 0 <= y < picture.height)
    }
  }

  // No page exceeds its max, counting its header, gap and overlap, and only the last is below its
  // min.
  claim if succeeds {
    every index, page in result {
      allowed = height_of(heights, index)
      page.height <= allowed.max
        and (page.height >= allowed.min or index == result.size - 1)
        and page.holds_its_regions()
    }
  }

  // If straight cuts through blank bands can divide the picture, no cut passes through ink.
  claim every rows: List<Size> {
    if job.has_valid_arguments() and job.is_divided_cleanly_at(rows) {
      succeeds and job.severs_no(:all_ink, result)
    }
  }

  // If straight cuts that cross no detail can divide it, no cut passes through detail.
  claim every rows: List<Size> {
    if job.has_valid_arguments()
        and job.is_divided_at(rows)
        and every row in rows { not job.crosses(:detail, row) } {
      succeeds and job.severs_no(:detail, result)
    }
  }

  // A cut that passes through detail is declared, and gets its overlap.
  claim if succeeds { job.declares_crossed(:detail, result) }

  // No other cut is declared, or has any detail in its overlap.
  claim if succeeds { job.declares_nothing_else(result) }

  // What's protected is whole on one page.
  claim every rect: Rect {
    if succeeds and job.protects(rect) { job.keeps_whole(result, rect) }
  }

  // A header that's repeated is all of one of the caller's.
  claim if succeeds {
    every page in result { job.repeats_whole_headers(page) }
  }

  // Nothing is drawn in the gap below it, which is whole unless the page is exactly its max tall.
  // The rest of each page lines up as in the picture.
  claim if succeeds {
    every index, page in result {
      is_full = page.height == height_of(heights, index).max
      leaves_gap(page, if is_full { 0 } else { options.header_gap }) and page.is_lined_up()
    }
  }

  // A bad argument is refused, and a picture that straight cuts could divide isn't.
  claim if job.has_valid_arguments() { succeeds or fails :stuck(_) } else { fails }
  claim every rows: List<Size> {
    if job.has_valid_arguments() and job.is_divided_at(rows) { succeeds }
  }

  claim never panics except [add_costs]
  claim terminates

  check_heights(heights)
  check_headers(options.headers, picture)
  if picture.pixels.is_empty() { return [] }
  if picture.height <= heights[0].max { return lay_out(picture.width, picture.height, []) }

  background = background_of(picture, options)
  overlap = overlap_of(picture, heights, options)
  chosen = find_seams(picture, heights, options, background, overlap)
  laid_out = lay_out(picture.width, picture.height, chosen)
  proof pages_declare(job, :all_ink, chosen, laid_out)
  proof pages_declare(job, :detail, chosen, laid_out)
  proof pages_declare_nothing_else(job, chosen, laid_out)
  laid_out
}

// Draws one of a picture's pages on a blank sheet. `paper` is that sheet's brightness, which shows
// wherever the regions don't cover it. It needn't be the picture's background.
pub fn render(picture: Picture, page: Page, paper: u8) -> Picture {
  var pixels = List.filled(picture.width * page.height, paper)
  for region in page.regions {
    source = region.source
    for row in 0..source.height {
      start = (region.page_y + row) * picture.width + source.x
      from = picture.row(source.y + row)[source.x..source.x + source.width]
      pixels[start..start + source.width].copy_from(from)
    }
  }

  Picture.new(picture.width, page.height, pixels) catch _ { panic("the pixels were made to fit") }
}

fn find_seams(
  picture: Picture,
  heights: [PageHeight],
  options: Options,
  background: u8,
  overlap: Size,
) -> List<Seam> {
  spec job = Job { picture, heights, options, background, overlap }

  proved require job.has_valid_arguments()
  proved require not picture.pixels.is_empty()
  claim if succeeds {
    are_seams(result, picture.width, picture.height)
      and are_apart(result, picture.height)
      and make_allowed_pages(result, heights, picture.height)
      and keep_gaps(result, heights, picture.height, options.header_gap)
  }

  claim if succeeds {
    every seam in result { is_sound(job, seam) and declares_nothing_else(job, seam) }
  }

  claim every rows: List<Size> {
    if job.is_divided_at(rows) { succeeds }
  }

  claim every rows: List<Size> {
    if succeeds and job.is_divided_cleanly_at(rows) {
      every seam in result { not seam.crosses_detail and declares(job, :all_ink, seam) }
    }
  }

  claim every rows: List<Size> {
    if succeeds
        and job.is_divided_at(rows)
        and every row in rows { not job.crosses(:detail, row) } {
      every seam in result { not seam.crosses_detail }
    }
  }

  claim never panics except [add_costs]

  page_height = typical_height(picture, heights)
  min_gutter = min_gutter_of(picture, options)
  max_step = max_step_of(picture, heights, options)

  var ink = map_ink(picture, background, options, proof_only(job))
  detail = if options.seek_backdrop { detail_of(picture, background, options) } else { picture }
  prove every x: Int, y: Int {
    detail.has_ink(background, options.tolerance, x, y) == job.has(:detail, x, y)
  }

  lacks_detail = blank_rows(detail, background, options.tolerance)
  found = if options.seek_headers {
    recurring_header(picture, detail, lacks_detail, background, options.tolerance)
  } else {
    []
  }

  header_map = HeaderMap.new(options.headers, found, lacks_detail, page_height, options.header_gap)

  prove are_maps_of(ink, header_map, job) and counts(ink, job, :all_ink)

  // Blank bands come first. Where they'll do, all ink stays detail, so that none is crossed.
  if options.seek_backdrop and not blank_bands_divide(ink, header_map, heights, proof_only(job)) {
    ink.set_aside_backdrop(InkMap.new(detail, background, options.tolerance))
  }

  choose_seams(
    ink,
    header_map,
    heights,
    Sizes { page_height, overlap, min_gutter, max_step },
    proof_only(job),
  )
}

fn choose_seams(
  ink: InkMap,
  header_map: HeaderMap,
  heights: [PageHeight],
  sizes: Sizes,
  job: ProofOnly<Job>,
) -> List<Seam> {
  proved require job.heights == heights
    and job.overlap == sizes.overlap
    and job.has_valid_arguments()
  proved require sizes.min_gutter >= 1 and are_maps_of(ink, header_map, job)
  claim if succeeds {
    are_seams(result, ink.width, ink.height)
      and are_apart(result, ink.height)
      and make_allowed_pages(result, heights, ink.height)
      and keep_gaps(result, heights, ink.height, header_map.gap)
  }

  claim if succeeds {
    every seam in result { is_sound(job, seam) and is_as_counted(job, seam, ink) }
  }

  claim every rows: List<Size> {
    if is_division_on(ink, job, rows) {
      succeeds
        and ((any row in rows { job.crosses(:detail, row) })
          or every seam in result { not seam.crosses_detail })
    }
  }

  claim never panics except [add_costs]

  Sizes { page_height, overlap, min_gutter, .. } = sizes
  candidates = choose_candidates(ink, header_map, heights, sizes)
  prove every rows: List<Size> {
    if is_division_on(ink, job, rows) {
      is_rival(job, rows, rival_at(rows, candidates, ink, header_map, overlap), candidates)
    }
  } by {
    division_is_a_rival(job, rows, candidates, ink.barred_harm(), ink, header_map)
  }

  planned = choose_cuts(candidates, heights, ink.height) catch e { fail SplitError.stuck(e.row) }

  cuts = fill_pages(planned, candidates, heights, ink.height, header_map, page_height)
  gaps = kept_gaps(cuts, heights, ink.height)
  chosen = seams_of(cuts, gaps, ink, header_map, overlap, min_gutter)
  proof seams_fit(cuts, gaps, chosen, heights, ink, header_map, overlap, min_gutter)
  prove every index, seam in chosen { cuts[index].harm > 0 or not seam.crosses_detail }
  prove if total_harm(planned) <= 0 {
    every index, seam in chosen { cuts[index].harm == 0 and not seam.crosses_detail }
  }

  prove every index, seam in chosen { is_sound(job, seam) and is_as_counted(job, seam, ink) } by {
    seam_declares(job, :all_ink, seam, cuts[index], ink, min_gutter)
    seam_declares(job, :detail, seam, cuts[index], ink, min_gutter)
    seam_declares_nothing_else(job, seam, cuts[index], ink, header_map, min_gutter)
    seam_misses_protected(job, seam, cuts[index], ink, min_gutter)
  }

  chosen
}

fn map_ink(picture: Picture, background: u8, options: Options, job: ProofOnly<Job>) -> InkMap {
  proved require job.picture == picture and job.background == background and job.options == options
  proved require job.has_valid_arguments() and not picture.pixels.is_empty()
  claim shows_ink(result, picture, background, options.tolerance) and counts(result, job, :all_ink)
  claim every rect: Rect {
    if job.protects(rect) { guards(result, rect) }
  }

  claim every x: Int, y: Int {
    if result.is_barred(x, y) { job.crosses_protected(y) }
  }

  claim never panics

  rects = options.protected + options.headers.map(header => header.rect(picture.width))
  var ink = InkMap.new(picture, background, options.tolerance)
  for rect in rects {
    invariant every x: Int, y: Int {
      if ink.is_barred(x, y) { job.crosses_protected(y) }
    }

    ink.protect(rect)
  }

  ink
}

// Whether straight cuts that do no harm can divide the picture.
fn blank_bands_divide(
  ink: InkMap,
  header_map: HeaderMap,
  heights: [PageHeight],
  job: ProofOnly<Job>,
) -> Bool {
  proved require job.heights == heights and job.has_valid_arguments()
  proved require are_maps_of(ink, header_map, job) and counts(ink, job, :all_ink)
  claim result == any rows: List<Size> { job.is_divided_cleanly_at(rows) }
  claim never panics except [add_costs]

  var clean = List<Cut>()
  for row in 1..ink.height {
    invariant is_in_order(clean) and every cut in clean {
      cut.top < row
        and is_inside(cut, ink.height)
        and cut.harm == 0
        and is_plain_at(cut, cut.top, ink, header_map, job.overlap)
    }

    // No harmless row is left out.
    invariant every above in 1..row {
      ink.harm_along(above, 0, ink.width) > 0 or any cut in clean { cut.top == above }
    }

    if ink.harm(row, 0, ink.width) == 0 {
      cut = Cut { top: row, bottom: row }
      clean.push(Cut { ..cut, lead: lead_after(cut, header_map, overlap: 0) })
    }
  }

  prove every rows: List<Size> {
    if job.is_divided_cleanly_at(rows) {
      is_rival(job, rows, rival_at(rows, clean, ink, header_map, job.overlap), clean)
    }
  } by {
    division_is_a_rival(job, rows, clean, 1, ink, header_map)
  }

  _cuts = choose_cuts(clean, heights, ink.height) catch _ { return false }
  proof harmless_cuts_are_clean(job, _cuts, ink, header_map)
  true
}

fn seams_of(
  cuts: [Cut],
  gaps: [Size],
  ink: InkMap,
  header_map: HeaderMap,
  overlap: Size,
  min_gutter: Size,
) -> List<Seam> {
  proved require min_gutter >= 1 and header_map.rows() == ink.height and gaps.size == cuts.size
  proved require every cut in cuts { is_candidate(cut, ink, header_map, overlap, min_gutter) }
  claim are_seams_of(result, cuts, gaps, ink, header_map, overlap, min_gutter)
  claim never panics except [add_costs]

  // With `map` in place of this loop, the proof fails in a program that imports the package.
  var chosen = List<Seam>()
  for index, cut in cuts {
    header = header_map.after(cut).map(repeated => repeated.rect(ink.width))
    chosen.push(seam_of(cut, header, gaps[index], ink, overlap, min_gutter))
  }

  chosen
}

fn background_of(picture: Picture, options: Options) -> u8 {
  claim if options.background is some(given) { result == given }
  claim never panics
  claim terminates

  options.background else estimate_background(picture, options.tolerance)
}

fn detail_of(picture: Picture, background: u8, options: Options) -> Picture {
  without_backdrop(
    picture,
    background,
    options.min_backdrop else max(picture.width.ceil_div(12), 2),
  )
}

fn overlap_of(picture: Picture, heights: [PageHeight], options: Options) -> Size {
  claim if options.overlap is some(given) { result == given }
  claim never panics
  claim terminates

  page_height = typical_height(picture, heights)
  options.overlap else if page_height > 1 { page_height.ceil_div(50) } else { 0 }
}

// No gutter is as wide as the picture, so asking for more would only take time.
fn min_gutter_of(picture: Picture, options: Options) -> GutterWidth {
  proved require picture.width > 0
  claim never panics

  min(options.min_gutter else picture.width.ceil_div(80), picture.width)
}

// No step can be as tall as a page, so allowing more would only take time.
fn max_step_of(picture: Picture, heights: [PageHeight], options: Options) -> Size {
  proved require heights.size > 0 and every height in heights { height.max >= 1 }
  claim never panics

  tallest = heights.max_by(height => height.max) else panic("there's a height")
  usual = min(typical_height(picture, heights).ceil_div(8), picture.width)
  min(options.max_step else usual, tallest.max)
}

fn check_headers(given: [Header], picture: Picture) {
  if given.find_where(header => not (header.top < header.bottom <= picture.height)) is some(index) {
    fail SplitError.bad_header(index)
  }
}

fn check_heights(heights: [PageHeight]) {
  if heights.is_empty() { fail SplitError.no_heights }
  if heights.find_where(height => not (1 <= height.min <= height.max)) is some(index) {
    fail SplitError.bad_height(index)
  }
}

// The height that sets the scale of things. It leaves out a first page that others follow, since
// that may be only the space that's left under something else.
fn typical_height(picture: Picture, heights: [PageHeight]) -> Int {
  later = if heights.size > 1 { heights[1..] } else { heights }
  min(later.min_by(height => height.max)?.max else picture.height, picture.height)
}
