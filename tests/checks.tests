// Checks the pages that split returns against the slow model and its searches.
import pagecut { Options, Page, Picture, Rect, find_headers, render, split }
import ./model { Job, gap_lost }
import ./searches {
  Place, Score, best_clean_division, best_score, can_divide, place_at, straight_places,
}

// All that split returns for a job, or why it fails.
pub fn answer_to(job: Job) -> Text {
  "{split(job.picture, job.heights, job.options)}" catch e { "{e}" }
}

// The page of each pixel, by row and then by x.
fn owners(job: Job, pages: [Page]) -> List<List<Int>> {
  var owner = List.filled(job.picture.height, List.filled(job.picture.width, -1))
  for index, page in pages {
    for region in page.regions.filter(region => region.kind is :body) {
      for y in region.source.y..region.source.y + region.source.height {
        for x in region.source.x..region.source.x + region.source.width {
          expect owner[y][x] == -1
          owner[y][x] = index
        }
      }
    }
  }

  expect owner.all(row => not row.has(-1))
  owner
}

// The highest and lowest rows of the cut above each page but the first.
fn cuts_of(pages: [Page]) -> List<(Int, Int)> {
  List.filled_by(pages.size - 1, index => {
    starts =
      pages[index + 1].regions.filter(r => r.kind is :body).map(r => Int(r.source.y)).sorted()
    (starts[0], starts[starts.size - 1])
  })
}

// The pixels of some kind that touch another on an earlier page.
fn severed(owner: [List<Int>], is_of_kind: fn(Int, Int) -> Bool) -> List<(Int, Int)> {
  var found = List<(Int, Int)>()
  for y, row in owner {
    for x, page in row {
      if not is_of_kind(x, y) { continue }
      touches = any near_y in y - 1..y + 2 {
        any near_x in x - 1..x + 2 { is_of_kind(near_x, near_y) and owner[near_y][near_x] < page }
      }

      if touches { found.push((x, y)) }
    }
  }

  found
}

// The empty rows on a page, besides any that are left for a stepped cut's overlap.
fn gap_on(job: Job, page: Page) -> Int {
  body = page.regions.filter(region => region.kind is :body)
  first = body.min_by(region => region.page_y) else panic("a page has no body")
  repeated = page.regions.filter(
    region => region.kind is :header or (region.kind is :overlap and not page.starts_in_ink)
  )
  overlap = if page.starts_in_ink { min(job.overlap(), first.source.y) } else { 0 }
  first.page_y - overlap - repeated.sum(region => region.source.height)
}

// How much of its gap a page gave up.
fn gap_lost_on(job: Job, page: Page) -> Int {
  has_header = page.regions.any(region => region.kind is :header)
  Int(has_header) * job.options.header_gap - gap_on(job, page)
}

// The cuts that were made.
fn places_of(job: Job, pages: [Page], owner: [List<Int>]) -> List<Place> {
  List.filled_by(pages.size - 1, index => {
    place =
      place_at(job, List.filled_by(job.picture.width, x => owner.count(row => row[x] <= index)))
    has_overlap = pages[index + 1].regions.any(region => region.kind is :overlap)
    is_ruled = place.top == place.bottom
      and job.rule_at(place.top) is some(rows)
      and (rows == 0 or has_overlap)
    if is_ruled {
      Place { ..place, backdrop: job.backdrop_beside_uprights(place.top) }
    } else {
      place
    }
  })
}

// The detail, the tight cuts and the backdrop of the cuts that were made.
fn damage_of(job: Job, pages: [Page]) -> (Int, Int, Int) {
  places = places_of(job, pages, owners(job, pages))
  (
    places.sum(place => place.detail),
    places.count(place => place.is_tight),
    places.sum(place => place.backdrop),
  )
}

fn expect_heights(job: Job, pages: [Page]) {
  for index, page in pages {
    expect page.height <= job.height_of(index).max
    expect page.height >= job.height_of(index).min or index == pages.size - 1
    expect page.regions.all(r => r.page_y >= 0 and r.page_y + r.source.height <= page.height)

    // It isn't padded to reach its min. Only a gap and the room for an overlap can be left empty.
    expect page.regions.any(r => r.page_y + r.source.height == page.height)
    expect gap_on(job, page) >= 0 and gap_lost_on(job, page) >= 0

    // A gap that gives way keeps as many rows as fit.
    expect gap_lost_on(job, page) == 0 or page.height == job.height_of(index).max
  }
}

// A page that doesn't start in ink repeats just the rule above it, if there's one and room for it.
fn expect_rule(job: Job, pages: [Page], index: Int) {
  overlaps = pages[index].regions.filter(region => region.kind is :overlap).map(r => r.source)
  (top, bottom) = cuts_of(pages).get(index - 1) else (0, 0)
  rows = if top == bottom { job.rule_at(top) else 0 } else { 0 }
  if overlaps.is_empty() {
    expect rows == 0
      or pages[index].height - gap_on(job, pages[index]) + rows > job.height_of(index).max
  } else {
    expect overlaps == [Rect { x: 0, y: top - rows, width: job.picture.width, height: rows }]
  }
}

fn expect_overlaps(job: Job, pages: [Page], owner: [List<Int>]) {
  cut_pixels = severed(owner, (x, y) => job.is_detail(x, y))
  for index, page in pages {
    on_page = cut_pixels.filter(((x, y)) => owner[y][x] == index)
    overlaps = page.regions.filter(region => region.kind is :overlap)
    expect page.starts_in_ink == not on_page.is_empty()
    if not page.starts_in_ink {
      expect_rule(job, pages, index)
      continue
    }

    for region in overlaps {
      // It's no taller than was asked for, and ends where the page's body begins.
      Rect { x, y, width, height } = region.source
      expect height == min(job.overlap(), y + height)
      expect owner[y + height][x..x + width].all(page_below => page_below == index)
      expect owner[y + height - 1][x..x + width].all(page_above => page_above < index)
    }

    for (x, y) in on_page {
      for above in max(y - job.overlap(), 0)..y {
        expect overlaps.any(region => region.source.contains(x, above))
      }
    }
  }
}

// No region is drawn over another, all but the header line up as they do in the picture, and the
// rendered page has just those regions.
fn expect_placed(picture: Picture, page: Page) {
  var drawn = List<u8?>.filled(picture.width * page.height, none)
  for region in page.regions {
    for row in 0..region.source.height {
      for x in region.source.x..region.source.x + region.source.width {
        at = (region.page_y + row) * picture.width + x
        expect drawn[at] is none
        drawn[at] = picture.pixels[(region.source.y + row) * picture.width + x]
      }
    }
  }

  expect render(picture, page, 77)
    == Picture.new(picture.width, page.height, drawn.map(pixel => pixel else 77))

  others = page.regions.filter(region => region.kind is not :header)
  expect Set.of(others.map(region => region.source.y - region.page_y)).size == 1
}

fn expect_header(job: Job, page: Page) {
  start = page.regions.filter(region => region.kind is :body).map(region => region.source.y).min()
  wanted = job.header_at(start else panic("a page has no body"))
  shown = page.regions.filter(region => region.kind is :header)
  expect shown.size == Int(wanted is not none)
  if wanted is some(header) {
    expect shown[0].source == job.rect_of(header) and shown[0].page_y == 0
    gap_end = header.bottom - header.top + gap_on(job, page)
    expect page.regions.all(region => region.kind is :header or region.page_y >= gap_end)
  }
}

fn expect_whole(rect: Rect, owner: [List<Int>]) {
  for row in owner[rect.y..].first_items(rect.height) {
    expect row[rect.x..].first_items(rect.width).all(page => page == owner[rect.y][rect.x])
  }
}

// Tries each cut straight, at each row that's more than a fifth of a page further down.
fn expect_filled(job: Job, pages: [Page], owner: [List<Int>]) {
  found = if job.options.seek_headers { find_headers(job.picture, job.options) } else { [] }
  headers = job.options.headers + found
  has_bands = can_divide(job, y => not job.crosses_ink(y))
  cuts = cuts_of(pages)
  for index, cut in places_of(job, pages, owner) {
    top = cut.top
    is_drawn = headers.any(header => top <= header.top and job.are_blank_rows(top, header.top))
    if is_drawn and not job.are_blank_rows(cuts.get(index - 1)?.0 else 0, top) { continue }

    (next_top, next_bottom) = cuts.get(index + 1) else (job.picture.height, job.picture.height)
    (allowed, next_allowed) = (job.height_of(index), job.height_of(index + 1))
    for y in top + job.typical_page() / 5 + 1..next_top {
      if not (allowed.min <= pages[index].height + y - cut.bottom <= allowed.max) { continue }
      could_be_here = straight_places(job, y).any(place => {
        (next_rows, gap) = (place.lead + next_bottom - y, job.gap_at(y))
        next_rows <= next_allowed.max
          and (next_rows + gap >= next_allowed.min or index == cuts.size - 1)
          and gap_lost(next_rows, gap, next_allowed) <= gap_lost_on(job, pages[index + 1])
          and not (has_bands and job.crosses_ink(y))
          and place.detail <= cut.detail
          and (cut.is_tight or not place.is_tight)
          and place.backdrop <= cut.backdrop
      })

      expect not could_be_here
        or headers.any(header => header.top < y and job.are_blank_rows(header.bottom, y))
    }
  }
}

pub fn expect_rules(job: Job) {
  pages = split(job.picture, job.heights, job.options) catch e {
    expect e is :stuck(_) and not can_divide(job, _ => true)
    return
  }

  owner = owners(job, pages)
  expect_heights(job, pages)
  expect_overlaps(job, pages, owner)
  expect_filled(job, pages, owner)
  for page in pages {
    expect_placed(job.picture, page)
    expect_header(job, page)
  }

  for rect in job.kept_whole() { expect_whole(rect, owner) }
  if can_divide(job, y => not job.crosses_ink(y)) {
    expect severed(owner, (x, y) => job.is_ink(x, y)).is_empty()
  }

  if can_divide(job, y => not job.crosses_detail(y)) {
    expect severed(owner, (x, y) => job.is_detail(x, y)).is_empty()
  }
}

pub fn expect_fewest_tight_cuts(job: Job) {
  expect_rules(job)
  (fewest_tight_cuts, fewest_pages) = best_clean_division(job) else return
  pages = split(job.picture, job.heights, job.options)
  expect not pages.any(page => page.starts_in_ink)
  expect cuts_of(pages).count(((top, bottom)) => job.is_tight(top, bottom)) == fewest_tight_cuts

  // A step isn't stretched just to fit a min or a header's room, and so save a page.
  if job.heights.all(height => height.min == 1) and job.options.headers.is_empty() {
    expect pages.size == fewest_pages
  }
}

pub fn expect_best_division(job: Job) {
  max_step = job.options.max_step else min((job.typical_page() + 7) / 8, job.picture.width)
  best = best_score(job, max_step)
  pages = split(job.picture, job.heights, job.options) catch _ {
    expect best is none or not job.options.headers.is_empty()
    return
  }

  var score = Score { damage: damage_of(job, pages) }
  for page in pages { score = score.with_page(gap_lost_on(job, page)) }

  // A step isn't stretched to fit a header's room, or to save a page.
  if max_step == 0 {
    expect best == score
  } else if not job.options.headers.is_empty() {
    expect best_score(job, 0) is not some(straight) or score <= straight

    // It takes a second header for a step's higher top to leave more room.
    if job.options.headers.size == 1 {
      expect best.map(found => Score { ..found, pages: pages.size }) == score
    }
  } else if job.heights.all(height => height.min == 1) {
    expect best == score
  } else {
    expect best?.damage == score.damage
  }
}

pub fn expect_harmless_gap(job: Job) {
  cramped = split(job.picture, job.heights, Options { ..job.options, header_gap: 0 }) catch _ {
    return
  }

  spaced = split(job.picture, job.heights, job.options)

  // A gap may let blank bands meet the mins, and then they come first even if they're tight.
  has_new_bands = job.options.seek_backdrop
    and severed(owners(job, spaced), (x, y) => job.is_ink(x, y)).is_empty()
    and not severed(owners(job, cramped), (x, y) => job.is_ink(x, y)).is_empty()
  expect has_new_bands or damage_of(job, spaced) <= damage_of(job, cramped)
}
