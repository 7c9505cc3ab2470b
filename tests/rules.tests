// Tries the rules in NOTES.md on random pictures. The checks go pixel by pixel, and use nothing of
// the package's but its answers.
import pagecut { BackdropLength, Header, Options, Page, PageHeight, Picture, Rect, Region }
import pagecut { WrongSize, estimate_background, find_headers, render, split }
import random { Rng }

// A call of split, and which of the picture's pixels are ink and which of those are detail.
data Job {
  picture: Picture,
  heights: List<PageHeight>,
  options: Options,
  inked: List<Bool>,
  detail: List<Bool>,
}

fn random_rect(edit rng: Rng, width: Int, height: Int) -> Rect {
  Rect {
    x: rng.below(width),
    y: rng.below(height),
    width: 1 + rng.below(4),
    height: 1 + rng.below(7),
  }
}

fn random_heights(edit rng: Rng, shortest: Int, tallest: Int) -> List<PageHeight> {
  List.filled_by(1 + rng.below(3), _ => {
    most = shortest + rng.below(tallest - shortest + 1)
    PageHeight { max: most, min: 1 + rng.below(2) * rng.below(most) }
  })
}

// A brightness that's from `least` to `most` away from the paper's.
fn random_shade(edit rng: Rng, paper: Int, least: Int, most: Int) -> u8 {
  distance = least + rng.below(min(most, max(paper, 255 - paper)) - least + 1)
  is_darker = paper + distance > 255 or (distance <= paper and rng.below(2) == 0)
  u8(if is_darker { paper - distance } else { paper + distance })
}

// A small picture of blots on paper of any brightness, where each option may be left out.
fn small_job(edit rng: Rng) -> Job {
  width = 1 + rng.below(10)
  height = 1 + rng.below(28)
  paper = [255, 0, rng.below(256)][rng.below(3)]
  tolerance = u8([16, 0, rng.below(100)][rng.below(3)])
  blots = List.filled_by(rng.below(14), _ => random_rect(edit rng, width, height))
  pixels = List.filled_by(width * height, i => {
    if blots.any(blot => blot.contains(i % width, i / width)) {
      random_shade(edit rng, paper, tolerance + 1, 255)
    } else {
      random_shade(edit rng, paper, 0, tolerance)
    }
  })

  headers = List.filled_by(rng.below(2) * rng.below(3), _ => {
    top = rng.below(height)
    Header { top, bottom: min(top + 1 + rng.below(5), height), until: top + rng.below(30) }
  })

  var options = Options { headers, tolerance, seek_headers: rng.below(2) == 0 }
  options.protected = List.filled_by(rng.below(3), _ => random_rect(edit rng, width, height))
  if rng.below(4) > 0 { options.background = u8(paper) }
  if rng.below(4) > 0 { options.overlap = rng.below(4) }
  if rng.below(4) > 0 { options.max_step = rng.below(6) }
  if rng.below(4) > 0 { options.min_gutter = 1 + rng.below(2) }

  // The blots may cover more than the paper does. The rules then go by whatever was estimated.
  picture = Picture.new(width, height, pixels)
  background = options.background else estimate_background(picture, tolerance)
  inked = pixels.map(pixel => (Int(pixel) - background).abs() > tolerance)
  Job { picture, heights: random_heights(edit rng, 1, 12), options, inked, detail: inked }
}

// Columns of text and figures on noisy paper, light or dark, with no options at all. What's ink is
// known from how it was drawn, so this tries the estimate of the background too.
fn ordinary_job(edit rng: Rng) -> Job {
  width = 40 + rng.below(140)
  height = 60 + rng.below(140)
  columns = 1 + rng.below(3)
  pitch = (width - 12) / columns
  var inked = List.filled(width * height, false)
  for column in 0..columns {
    left = 6 + column * pitch
    var top = rng.below(6)
    while top < height {
      bottom = top + if rng.below(8) == 0 { 10 + rng.below(70) } else { 3 + rng.below(5) }
      for x in left..left + pitch - rng.below(5) by 3 {
        for y in top + rng.below(2)..min(bottom, height) { inked[y * width + x] = true }
      }

      top = bottom + 1 + rng.below(3)
    }
  }

  paper = [255, 0, 215 + rng.below(40), rng.below(40)][rng.below(4)]
  pixels = inked.map(is_ink => {
    if is_ink {
      random_shade(edit rng, paper, 60, 255)
    } else {
      random_shade(edit rng, paper, 0, 5)
    }
  })

  picture = Picture.new(width, height, pixels)
  Job {
    picture,
    heights: random_heights(edit rng, 20, 110),
    options: Options {},
    inked,
    detail: inked,
  }
}

// Columns whose gaps are seldom level, on pages that have little choice of height.
fn tight_job(edit rng: Rng) -> Job {
  columns = 2 + rng.below(2)
  width = 2 * columns - 1
  height = 8 + rng.below(20)
  inked = List.filled_by(width * height, i => i % width % 2 == 0 and rng.below(6) > 0)
  picture = Picture.new(width, height, inked.map(is_ink => u8(if is_ink { 0 } else { 255 })))
  heights = List.filled_by(1 + rng.below(2), _ => {
    least = 4 + rng.below(8)
    PageHeight { min: least, max: least + rng.below(3) }
  })

  protected =
    List.filled_by(rng.below(3), _ => { Rect { ..random_rect(edit rng, width, height), width: 1 } })

  options = Options { protected, background: 255, max_step: rng.below(8) }
  Job { picture, heights, options, inked, detail: inked }
}

// Two columns of lines, specks and figures, on pages so tall that a hundredth of one is a few rows.
fn lined_job(edit rng: Rng) -> Job {
  width = 6
  page = [100, 101, 200, 201 + rng.below(100)][rng.below(4)]
  height = page * (2 + rng.below(2)) - rng.below(30)
  margin = rng.below(20)
  var inked = List.filled(width * height, false), top = margin
  while top < height {
    rows = [1 + rng.below(4), 3 + rng.below(10), 1 + rng.below(page)][rng.below(9) / 4]

    // Two marks with no row between them don't touch if they're at different x's.
    for x in [2 * rng.below(2), 5].first_items(1 + rng.below(2)) {
      start = top + if x == 5 { rng.below(2) * rng.below(6) } else { 0 }
      for y in start..min(start + rows, height) { inked[y * width + x] = true }
    }

    top += rows + rng.below(5)
  }

  // Beside a vertical rule, every cut crosses ink.
  if rng.below(8) == 0 {
    for y in 0..height { inked[y * width + 3] = true }
  }

  picture = Picture.new(width, height, inked.map(is_ink => u8(if is_ink { 0 } else { 255 })))
  heights = List.filled_by(1 + rng.below(3), index => {
    most = page + Int(index != 1) * rng.below(2) * rng.below(20)
    PageHeight { max: most, min: [1, 1, most - rng.below(10), 1 + rng.below(most)][rng.below(4)] }
  })

  protected = List.filled_by(rng.below(3), _ => random_rect(edit rng, width, height))
  headers = List.filled_by(rng.below(2) * rng.below(4), _ => {
    row = [margin, rng.below(height)][rng.below(2)]
    Header { top: row, bottom: min(row + 1 + rng.below(8), height), until: row + rng.below(height) }
  })

  options = Options { protected, headers, background: 255, max_step: rng.below(8) }
  Job { picture, heights, options, inked, detail: inked }
}

// Rules, borders, panels and specks of text, on pages where a rule may be one row or two.
fn table_job(edit rng: Rng) -> Job {
  width = 7 + rng.below(6)
  page = [6 + rng.below(14), 6 + rng.below(14), 101][rng.below(3)]
  height = page + 1 + rng.below(min(2 * page, 110))
  var patches = List<(Rect, u8)>()
  for _ in 0..rng.below(4) {
    (y, rows) = (rng.below(2) * rng.below(height), [height, 1 + rng.below(height)][rng.below(2)])
    x = [0, width - 1, rng.below(width)][rng.below(3)]
    patches.push(
      (Rect { x, y, width: [1, 1, 1 + rng.below(width)][rng.below(3)], height: rows }, 128)
    )
  }

  (rule_rarity, text_rarity) = (2 + rng.below(page), 1 + rng.below(4))
  for y in 0..height {
    if rng.below(rule_rarity) == 0 {
      rule = Rect { x: rng.below(3), y, width: 3 + rng.below(width), height: 1 + rng.below(3) / 2 }
      patches.push((rule, 64))
    }

    if rng.below(text_rarity) == 0 {
      mark = Rect { x: rng.below(width), y, width: 1 + rng.below(2), height: 1 + rng.below(4) }
      patches.push((mark, u8(rng.below(3))))
    }
  }

  pixels = List.filled_by(width * height, i => {
    patches.last_where(patch => patch.0.contains(i % width, i / width))?.1 else 255
  })

  var options = Options { background: 255, max_step: rng.below(2) * rng.below(6) }
  options.protected = List.filled_by(rng.below(2), _ => random_rect(edit rng, width, height))
  options.headers = List.filled_by(rng.below(2) * rng.below(3), _ => {
    top = rng.below(2) * rng.below(height)
    Header { top, bottom: min(top + 1 + rng.below(3), height) }
  })

  if rng.below(2) == 0 { options.overlap = rng.below(4) }
  heights = List.filled_by(1 + rng.below(2), _ => {
    PageHeight { max: page, min: [1, 1, page - rng.below(4)][rng.below(3)] }
  })

  inked = pixels.map(pixel => pixel != 255)
  job = Job { picture: Picture.new(width, height, pixels), heights, options, inked, detail: inked }
  job.seeking_backdrop(3 + rng.below(4))
}

// The same call with seek_backdrop on.
fn Job.seeking_backdrop(self, min_backdrop: BackdropLength?) -> Job {
  width = @picture.width
  length = min_backdrop else max((width + 11) / 12, 2)
  detail = List.filled_by(@inked.size, i => {
    @inked[i] and [(1, 0), (0, 1)].all(((dx, dy)) => {
      @equal_pixels(i % width, i / width, dx, dy)
          + @equal_pixels(i % width, i / width, -dx, -dy)
          + 1
        < length
    })
  })

  Job { ..self, options: Options { ..@options, seek_backdrop: true, min_backdrop }, detail }
}

// How many pixels in a row, in one direction from this one, have exactly its brightness.
fn Job.equal_pixels(self, x: Int, y: Int, dx: Int, dy: Int) -> Int {
  var count = 0, at_x = x + dx, at_y = y + dy
  while @is_ink(at_x, at_y) and @picture.row(at_y)[at_x] == @picture.row(y)[x] {
    count += 1
    at_x += dx
    at_y += dy
  }

  count
}

fn Job.height_of(self, page: Int) -> PageHeight { @heights[min(page, @heights.size - 1)] }

fn Job.is_ink(self, x: Int, y: Int) -> Bool {
  0 <= x < @picture.width and 0 <= y < @picture.height and @inked[y * @picture.width + x]
}

fn Job.is_blank_row(self, y: Int) -> Bool {
  every x in 0..@picture.width { not @is_ink(x, y) }
}

fn Job.is_detail(self, x: Int, y: Int) -> Bool { @is_ink(x, y) and @detail[y * @picture.width + x] }

fn Job.lacks_detail(self, y: Int) -> Bool {
  every x in 0..@picture.width { not @is_detail(x, y) }
}

// The page that the options' defaults go by.
fn Job.typical_page(self) -> Int {
  var page = @picture.height
  for index in 1..=@heights.size { page = min(page, @height_of(index).max) }
  page
}

fn Job.overlap(self) -> Int {
  @options.overlap else if @typical_page() == 1 { 0 } else { (@typical_page() + 49) / 50 }
}

fn Job.is_crossed(self, x: Int, y: Int) -> Bool {
  @is_ink(x, y) and (@is_ink(x - 1, y - 1) or @is_ink(x, y - 1) or @is_ink(x + 1, y - 1))
}

fn Job.crosses_ink(self, y: Int) -> Bool {
  any x in 0..@picture.width { @is_crossed(x, y) }
}

fn Job.is_detail_crossed(self, x: Int, y: Int) -> Bool {
  @is_detail(x, y) and any near in x - 1..x + 2 { @is_detail(near, y - 1) }
}

fn Job.crosses_detail(self, y: Int) -> Bool {
  any x in 0..@picture.width { @is_detail_crossed(x, y) }
}

fn Job.is_spanned(self, y: Int) -> Bool {
  half = (@picture.width + 1) / 2
  any left in 0..@picture.width {
    every x in left..left + half { @is_ink(x, y) }
  }
}

// The height of the rule that ends just above this row, if there is one.
fn Job.rule_above(self, y: Int) -> Int? {
  if not @options.seek_backdrop or @is_spanned(y) { return none }
  for top in max(y - (@typical_page() + 99) / 100, 1)..y {
    if not @is_spanned(top - 1)
        and every row in top..y { @is_spanned(row) and @lacks_detail(row) } {
      return y - top
    }
  }

  none
}

// The x's of the unbroken ink that this pixel is in, along its row.
fn Job.stretch_at(self, x: Int, y: Int) -> List<Int> {
  List.filled_by(@picture.width, other => other).filter(other => {
    every between in min(x, other)..max(x, other) + 1 { @is_ink(between, y) }
  })
}

// Whether a pixel that's just below a rule is in an upright.
fn Job.is_upright(self, x: Int, y: Int) -> Bool {
  stretch = @stretch_at(x, y)
  stretch.size <= (@typical_page() + 99) / 100 and stretch.any(along => {
    any near in along - 1..along + 2 { 2 * @stretch_at(near, y - 1).size >= @picture.width }
  })
}

// The rows that a ruled cut at this row repeats. It's none if no cut there is ruled.
fn Job.rule_at(self, y: Int) -> Int? {
  rows = try @rule_above(y)
  crosses_upright = any x in 0..@picture.width { @is_crossed(x, y) and @is_upright(x, y) }
  if not crosses_upright { return none }
  is_left_out =
    @overlap() == 0 or (@header_at(y) is some(header) and @is_spanned(header.bottom - 1))
  if is_left_out { 0 } else { rows }
}

// The header that a page repeats if it begins at this row.
fn Job.header_at(self, y: Int) -> Header? {
  opens_with_one = @options.headers.any(header => {
    y <= header.top and every between in y..header.top { @lacks_detail(between) }
  })

  if opens_with_one { return none }
  applying = @options.headers.filter(header => header.bottom <= y < header.until)
  applying.sorted_by(header => header.top).last()
}

fn Job.rect_of(self, header: Header) -> Rect {
  Rect { x: 0, y: header.top, width: @picture.width, height: header.bottom - header.top }
}

// The protected rectangles and the headers.
fn Job.kept_whole(self) -> List<Rect> {
  @options.protected + @options.headers.map(header => @rect_of(header))
}

// The rows of the header, on a page that begins at this row.
fn Job.header_rows(self, y: Int) -> Int {
  if @header_at(y) is some(header) { header.bottom - header.top } else { 0 }
}

// The gap that such a page has if there's room.
fn Job.gap_at(self, y: Int) -> Int {
  if @header_at(y) is none { 0 } else { @options.header_gap }
}

// Whether a page that has this many rows besides its gap can have an allowed height.
fn is_allowed(rows: Int, gap: Int, allowed: PageHeight) -> Bool {
  allowed.min - gap <= rows <= allowed.max
}

// How much of its gap such a page has to give up.
fn gap_lost(rows: Int, gap: Int, allowed: PageHeight) -> Int { max(rows + gap - allowed.max, 0) }

// The rows that a page repeats if it begins with a straight cut at this row, but for any rule.
fn Job.repeated_at(self, y: Int) -> Int {
  @header_rows(y) + if @crosses_detail(y) { min(@overlap(), y) } else { 0 }
}

// Whether straight cuts that miss what's protected can divide the picture, at rows that are wanted.
fn Job.can_divide(self, is_wanted: fn(Int) -> Bool) -> Bool {
  kept_whole = @kept_whole()
  is_usable = List.filled_by(@picture.height, y => {
    y > 0 and is_wanted(y) and not kept_whole.any(rect => rect.y < y < rect.y + rect.height)
  })

  var starts = Set.of([0])
  for page in 0..@picture.height {
    allowed = @height_of(page)
    var ends = Set<Int>()
    for start in starts {
      (origin, gap) = (start - @repeated_at(start), @gap_at(start))
      if @picture.height - origin <= allowed.max { return true }
      for end in start + 1..@picture.height {
        if is_allowed(end - origin, gap, allowed) and is_usable[end] { ends.add(end) }
      }
    }

    starts = ends
  }

  false
}

// The x's of each column that a cut from top to bottom goes through, leaving out the blank ones.
fn Job.columns_at(self, top: Int, bottom: Int) -> List<List<Int>> {
  gutter = @options.min_gutter else (@picture.width + 79) / 80
  kept_whole = @kept_whole()
  var columns = List<List<Int>>(), last = -1
  for x in 0..@picture.width {
    is_used = any y in top - gutter..min(bottom + gutter, @picture.height) {
      @is_ink(x, y) or kept_whole.any(rect => rect.contains(x, y))
    }

    if not is_used { continue }
    if columns.is_empty() or x - last > gutter { columns.push([]) }
    columns[columns.size - 1].push(x)
    last = x
  }

  columns
}

// Whether NOTES.md allows a cut from top to bottom that parts no ink and nothing protected.
fn Job.has_clean_cut(self, top: Int, bottom: Int) -> Bool {
  kept_whole = @kept_whole()
  clean_rows = @columns_at(top, bottom).map(column => {
    List.filled_by(bottom - top + 1, i => top + i).filter(y => {
      not column.any(x => {
        @is_crossed(x, y) or kept_whole.any(rect => rect.contains(x, y) and rect.y < y)
      })
    })
  })

  if clean_rows.any(rows => rows.is_empty()) { return false }
  has_straight_cut = any y in top..bottom + 1 { clean_rows.all(rows => rows.has(y)) }
  top == bottom
    or (not has_straight_cut
      and clean_rows.any(rows => rows.has(top) and not rows.has(bottom))
      and clean_rows.any(rows => rows.has(bottom) and not rows.has(top)))
}

fn Job.crosses_protected(self, y: Int) -> Bool {
  @kept_whole().any(rect => rect.y < y < rect.y + rect.height)
}

// Whether a straight cut at this row crosses no ink and nothing protected.
fn Job.is_clean_row(self, y: Int) -> Bool {
  0 < y < @picture.height and not @crosses_ink(y) and not @crosses_protected(y)
}

// The blank rows and then the rows of the run that are next to a cut, going up (-1) or down (1).
fn Job.gap_and_run(self, cut: Int, direction: Int) -> (Int, Int) {
  var y = if direction < 0 { cut - 1 } else { cut }, gap = 0
  while 0 <= y < @picture.height and @is_blank_row(y) {
    gap += 1
    y += direction
  }

  if not (0 <= y < @picture.height) { return (gap, 0) }
  var run = 1
  while @crosses_ink(max(y, y + direction)) {
    run += 1
    y += direction
  }

  (gap, run)
}

// Whether README.md calls a cut from top to bottom tight.
fn Job.is_tight(self, top: Int, bottom: Int) -> Bool {
  small = (@typical_page() + 99) / 100
  if top < bottom {
    return any y in top - small..bottom + small + 1 { @is_clean_row(y) }
  }

  if @crosses_ink(top) { return false }
  (gap_above, above) = @gap_and_run(top, -1)
  (gap_below, below) = @gap_and_run(top, 1)
  [(above, below), (below, above)].any(((one, other)) => {
    0 < one <= small and 3 * one <= other and gap_above + gap_below <= one
  })
}

// The fewest tight cuts, and then the fewest pages, with which clean cuts, straight or stepped, can
// divide the picture. It tries every top and bottom.
fn Job.best_clean_division(self) -> (Int, Int)? {
  max_step = @options.max_step else min((@typical_page() + 7) / 8, @picture.width)
  var clean = List<(Int, Int, Bool)>()
  for top in 1..@picture.height {
    for bottom in top..min(top + max_step + 1, @picture.height) {
      if @has_clean_cut(top, bottom) { clean.push((top, bottom, @is_tight(top, bottom))) }
    }
  }

  // For each cut that a page can begin at, the fewest tight cuts down to there.
  var uppers = Map.of_pairs([((0, 0), 0)]), best: (Int, Int)? = none
  for page in 0..@picture.height {
    allowed = @height_of(page)
    var lowers = Map<(Int, Int), Int>()
    for upper, tight_cuts in uppers {
      if best is some(found) and found.0 <= tight_cuts { continue }
      (origin, gap) = (upper.0 - @header_rows(upper.0), @gap_at(upper.0))
      if @picture.height - origin <= allowed.max { best = (tight_cuts, page + 1) }
      for (top, bottom, is_tight) in clean {
        if upper.1 < top and is_allowed(bottom - origin, gap, allowed) {
          count = tight_cuts + Int(is_tight)
          lowers[(top, bottom)] = min(count, lowers.get((top, bottom)) else count)
        }
      }
    }

    uppers = lowers
  }

  best
}

// The page of each pixel, by row and then by x.
fn owners(job: Job, pages: [Page]) -> List<List<Int>> {
  var owner = List.filled(job.picture.height, List.filled(job.picture.width, -1))
  for index, page in pages {
    for region in page.regions.filter(region => region.kind is :body) {
      for y in region.source.y..region.source.y + region.source.height {
        for x in region.source.x..region.source.x + region.source.width {
          expect owner[y][x] == -1
          owner[y][x] = index
        }
      }
    }
  }

  expect owner.all(row => not row.has(-1))
  owner
}

// The highest and lowest rows of the cut above each page but the first.
fn cuts_of(pages: [Page]) -> List<(Int, Int)> {
  List.filled_by(pages.size - 1, index => {
    starts =
      pages[index + 1].regions.filter(r => r.kind is :body).map(r => Int(r.source.y)).sorted()
    (starts[0], starts[starts.size - 1])
  })
}

// The pixels of some kind that touch another on an earlier page.
fn severed(owner: [List<Int>], is_of_kind: fn(Int, Int) -> Bool) -> List<(Int, Int)> {
  var found = List<(Int, Int)>()
  for y, row in owner {
    for x, page in row {
      if not is_of_kind(x, y) { continue }
      touches = any near_y in y - 1..y + 2 {
        any near_x in x - 1..x + 2 { is_of_kind(near_x, near_y) and owner[near_y][near_x] < page }
      }

      if touches { found.push((x, y)) }
    }
  }

  found
}

// The empty rows on a page, besides any that are left for a stepped cut's overlap.
fn Job.gap_on(self, page: Page) -> Int {
  body = page.regions.filter(region => region.kind is :body)
  first = body.min_by(region => region.page_y) else panic("a page has no body")
  repeated = page.regions.filter(
    region => region.kind is :header or (region.kind is :overlap and not page.starts_in_ink)
  )
  overlap = if page.starts_in_ink { min(@overlap(), first.source.y) } else { 0 }
  first.page_y - overlap - repeated.sum(region => region.source.height)
}

// How much of its gap a page gave up.
fn Job.gap_lost_on(self, page: Page) -> Int {
  has_header = page.regions.any(region => region.kind is :header)
  Int(has_header) * @options.header_gap - @gap_on(page)
}

fn expect_heights(job: Job, pages: [Page]) {
  for index, page in pages {
    expect page.height <= job.height_of(index).max
    expect page.height >= job.height_of(index).min or index == pages.size - 1
    expect page.regions.all(r => r.page_y >= 0 and r.page_y + r.source.height <= page.height)

    // It isn't padded to reach its min. Only a gap and the room for an overlap can be left empty.
    expect page.regions.any(r => r.page_y + r.source.height == page.height)
    expect job.gap_on(page) >= 0 and job.gap_lost_on(page) >= 0

    // A gap that gives way keeps as many rows as fit.
    expect job.gap_lost_on(page) == 0 or page.height == job.height_of(index).max
  }
}

// A page that doesn't start in ink repeats just the rule above it, if there's one and room for it.
fn expect_rule(job: Job, pages: [Page], index: Int) {
  overlaps = pages[index].regions.filter(region => region.kind is :overlap).map(r => r.source)
  (top, bottom) = cuts_of(pages).get(index - 1) else (0, 0)
  rows = if top == bottom { job.rule_at(top) else 0 } else { 0 }
  if overlaps.is_empty() {
    expect rows == 0
      or pages[index].height - job.gap_on(pages[index]) + rows > job.height_of(index).max
  } else {
    expect overlaps == [Rect { x: 0, y: top - rows, width: job.picture.width, height: rows }]
  }
}

fn expect_overlaps(job: Job, pages: [Page], owner: [List<Int>]) {
  cut_pixels = severed(owner, (x, y) => job.is_detail(x, y))
  for index, page in pages {
    on_page = cut_pixels.filter(((x, y)) => owner[y][x] == index)
    overlaps = page.regions.filter(region => region.kind is :overlap)
    expect page.starts_in_ink == not on_page.is_empty()
    if not page.starts_in_ink {
      expect_rule(job, pages, index)
      continue
    }

    for region in overlaps {
      // It's no taller than was asked for, and ends where the page's body begins.
      Rect { x, y, width, height } = region.source
      expect height == min(job.overlap(), y + height)
      expect owner[y + height][x..x + width].all(page_below => page_below == index)
      expect owner[y + height - 1][x..x + width].all(page_above => page_above < index)
    }

    for (x, y) in on_page {
      for above in max(y - job.overlap(), 0)..y {
        expect overlaps.any(region => region.source.contains(x, above))
      }
    }
  }
}

// No region is drawn over another, all but the header line up as they do in the picture, and the
// rendered page has just those regions.
fn expect_placed(picture: Picture, page: Page) {
  var drawn = List<u8?>.filled(picture.width * page.height, none)
  for region in page.regions {
    for row in 0..region.source.height {
      for x in region.source.x..region.source.x + region.source.width {
        at = (region.page_y + row) * picture.width + x
        expect drawn[at] is none
        drawn[at] = picture.pixels[(region.source.y + row) * picture.width + x]
      }
    }
  }

  expect render(picture, page, 77)
    == Picture.new(picture.width, page.height, drawn.map(pixel => pixel else 77))

  others = page.regions.filter(region => region.kind is not :header)
  expect Set.of(others.map(region => region.source.y - region.page_y)).size == 1
}

fn expect_header(job: Job, page: Page) {
  start = page.regions.filter(region => region.kind is :body).map(region => region.source.y).min()
  wanted = job.header_at(start else panic("a page has no body"))
  shown = page.regions.filter(region => region.kind is :header)
  expect shown.size == Int(wanted is not none)
  if wanted is some(header) {
    expect shown[0].source == job.rect_of(header) and shown[0].page_y == 0
    gap_end = header.bottom - header.top + job.gap_on(page)
    expect page.regions.all(region => region.kind is :header or region.page_y >= gap_end)
  }
}

fn expect_whole(rect: Rect, owner: [List<Int>]) {
  for row in owner[rect.y..].first_items(rect.height) {
    expect row[rect.x..].first_items(rect.width).all(page => page == owner[rect.y][rect.x])
  }
}

// The ink that a cut crosses just above this pixel, where an outline counts for much more.
fn Job.harm_at(self, x: Int, y: Int) -> Int {
  if not @is_crossed(x, y) { return 0 }
  row = @picture.row(y)
  beside = row[max(x - 1, 0)..min(x + 2, row.size)]
  if beside.any(pixel => (Int(pixel) - row[x]).abs() > @options.tolerance) { 256 } else { 1 }
}

// The detail and the backdrop that are crossed by a cut that's at these x's and rows.
fn Job.crossed(self, places: [(Int, Int)]) -> (Int, Int) {
  detail = places.sum(((x, y)) => Int(@is_detail_crossed(x, y)) * @harm_at(x, y))
  (detail, places.sum(((x, y)) => @harm_at(x, y)) - detail)
}

// The backdrop that counts for a ruled cut at this row.
fn Job.backdrop_beside_uprights(self, y: Int) -> Int {
  @crossed(List.filled_by(@picture.width, x => (x, y)).filter(((x, _)) => not @is_upright(x, y))).1
}

// A cut, with the rows that the next page repeats above its top, and what the cut is judged by.
data Place { top: Int, bottom: Int, lead: Int, detail: Int, is_tight: Bool, backdrop: Int }

// The cut that has this row at each x, without any rule.
fn Job.place(self, rows: [Int]) -> Place {
  (top, bottom) = (rows.min() else panic("no x"), rows.max() else panic("no x"))
  (detail, backdrop) = @crossed(List.filled_by(rows.size, x => (x, rows[x])))
  lead = @header_rows(top) + if detail > 0 { min(@overlap(), top) } else { 0 }
  is_tight = @is_tight(top, bottom)
    or (backdrop > 0 and Job { ..self, inked: @detail }.is_tight(top, bottom))
  Place { top, bottom, lead, detail, is_tight, backdrop }
}

// The ways to cut straight at this row. The last is the ruled one, if there is one.
fn Job.straight_places(self, y: Int) -> List<Place> {
  if @crosses_protected(y) { return [] }
  plain = @place(List.filled(@picture.width, y))
  rule = @rule_at(y) else return [plain]
  [plain, Place { ..plain, lead: plain.lead + rule, backdrop: @backdrop_beside_uprights(y) }]
}

// The step from top to bottom that takes each column at a best row, if NOTES.md allows one.
fn Job.stepped_place(self, top: Int, bottom: Int) -> Place? {
  kept_whole = @kept_whole()
  ys = List.filled_by(bottom - top + 1, i => top + i)
  var rows = List.filled(@picture.width, top), choices = List<List<Int>>()
  for column in @columns_at(top, bottom) {
    allowed = ys.filter(y => {
      not column.any(x => kept_whole.any(rect => rect.contains(x, y) and rect.y < y))
    })

    least = try allowed.map(y => @crossed(column.map(x => (x, y)))).min()
    best = allowed.filter(y => @crossed(column.map(x => (x, y))) == least)
    for x in column {
      rows[x] = if best.has(bottom) { bottom } else { best[0] }
    }

    choices.push(best)
  }

  is_step = not ys.any(y => choices.all(best => best.has(y)))
    and choices.any(best => best.has(top) and not best.has(bottom))
    and choices.any(best => best.has(bottom) and not best.has(top))
  if is_step { @place(rows) } else { none }
}

// What a division is judged by, in order.
data Score {
  damage: (Int, Int, Int) = (0, 0, 0),  // Its detail, tight cuts and backdrop.
  short_gaps: Int = 0,
  lost_rows: Int = 0,
  pages: Int = 0,
}

Score is Ordered

// With one more page, which gives up this much of its gap.
fn Score.with_page(self, lost: Int) -> Score {
  Score {
    ..self,
    short_gaps: @short_gaps + Int(lost > 0),
    lost_rows: @lost_rows + lost,
    pages: @pages + 1,
  }
}

// The best of all the ways to divide the picture that keep the promise about blank bands.
fn Job.best_score(self, max_step: Int) -> Score? {
  has_bands = @can_divide(y => not @crosses_ink(y))
  gaps = List.filled_by(@picture.height, y => @gap_at(y))
  var places = List<Place>()
  for top in 1..@picture.height {
    if not (has_bands and @crosses_ink(top)) { places.append(@straight_places(top)) }
    for bottom in top + 1..min(top + max_step + 1, @picture.height) {
      step = @stepped_place(top, bottom) else continue
      if not has_bands or step.detail + step.backdrop == 0 { places.push(step) }
    }
  }

  // For each bottom, origin and gap of a cut that a page can begin at, the best way down to there.
  var uppers = Map.of_pairs([((0, 0, 0), Score {})]), best: Score? = none
  for page in 0..@picture.height {
    allowed = @height_of(page)
    var lowers = Map<(Int, Int, Int), Score>()
    for (end, origin, gap), above in uppers {
      if best is some(found) and found <= above.with_page(0) { continue }
      if @picture.height - origin <= allowed.max {
        score = above.with_page(gap_lost(@picture.height - origin, gap, allowed))
        best = min(score, best else score)
      }

      (detail, tight_cuts, backdrop) = above.damage
      for place in places {
        if end >= place.top or not is_allowed(place.bottom - origin, gap, allowed) { continue }
        key = (place.bottom, place.top - place.lead, gaps[place.top])
        score = Score {
          ..above.with_page(gap_lost(place.bottom - origin, gap, allowed)),
          damage: (
            detail + place.detail,
            tight_cuts + Int(place.is_tight),
            backdrop + place.backdrop,
          ),
        }

        lowers[key] = min(score, lowers.get(key) else score)
      }
    }

    uppers = lowers
  }

  best
}

// The cuts that were made.
fn Job.places_of(self, pages: [Page], owner: [List<Int>]) -> List<Place> {
  List.filled_by(pages.size - 1, index => {
    place = @place(List.filled_by(@picture.width, x => owner.count(row => row[x] <= index)))
    has_overlap = pages[index + 1].regions.any(region => region.kind is :overlap)
    is_ruled =
      place.top == place.bottom and @rule_at(place.top) is some(rows) and (rows == 0 or has_overlap)
    if is_ruled {
      Place { ..place, backdrop: @backdrop_beside_uprights(place.top) }
    } else {
      place
    }
  })
}

// The detail, the tight cuts and the backdrop of the cuts that were made.
fn Job.damage_of(self, pages: [Page]) -> (Int, Int, Int) {
  places = @places_of(pages, owners(self, pages))
  (
    places.sum(place => place.detail),
    places.count(place => place.is_tight),
    places.sum(place => place.backdrop),
  )
}

// Whether these rows are blank, as far as headers go.
fn Job.are_blank_rows(self, top: Int, bottom: Int) -> Bool {
  every y in top..bottom { @lacks_detail(y) }
}

// Tries each cut straight, at each row that's more than a fifth of a page further down.
fn expect_filled(job: Job, pages: [Page], owner: [List<Int>]) {
  found = if job.options.seek_headers { find_headers(job.picture, job.options) } else { [] }
  headers = job.options.headers + found
  has_bands = job.can_divide(y => not job.crosses_ink(y))
  cuts = cuts_of(pages)
  for index, cut in job.places_of(pages, owner) {
    top = cut.top
    is_drawn = headers.any(header => top <= header.top and job.are_blank_rows(top, header.top))
    if is_drawn and not job.are_blank_rows(cuts.get(index - 1)?.0 else 0, top) { continue }

    (next_top, next_bottom) = cuts.get(index + 1) else (job.picture.height, job.picture.height)
    (allowed, next_allowed) = (job.height_of(index), job.height_of(index + 1))
    for y in top + job.typical_page() / 5 + 1..next_top {
      if not (allowed.min <= pages[index].height + y - cut.bottom <= allowed.max) { continue }
      could_be_here = job.straight_places(y).any(place => {
        (next_rows, gap) = (place.lead + next_bottom - y, job.gap_at(y))
        next_rows <= next_allowed.max
          and (next_rows + gap >= next_allowed.min or index == cuts.size - 1)
          and gap_lost(next_rows, gap, next_allowed) <= job.gap_lost_on(pages[index + 1])
          and not (has_bands and job.crosses_ink(y))
          and place.detail <= cut.detail
          and (cut.is_tight or not place.is_tight)
          and place.backdrop <= cut.backdrop
      })

      expect not could_be_here
        or headers.any(header => header.top < y and job.are_blank_rows(header.bottom, y))
    }
  }
}

fn expect_rules(job: Job) {
  pages = split(job.picture, job.heights, job.options) catch e {
    expect e is :stuck(_) and not job.can_divide(_ => true)
    return
  }

  owner = owners(job, pages)
  expect_heights(job, pages)
  expect_overlaps(job, pages, owner)
  expect_filled(job, pages, owner)
  for page in pages {
    expect_placed(job.picture, page)
    expect_header(job, page)
  }

  for rect in job.kept_whole() { expect_whole(rect, owner) }
  if job.can_divide(y => not job.crosses_ink(y)) {
    expect severed(owner, (x, y) => job.is_ink(x, y)).is_empty()
  }

  if job.can_divide(y => not job.crosses_detail(y)) {
    expect severed(owner, (x, y) => job.is_detail(x, y)).is_empty()
  }
}

test "the rules hold for small pictures, with any options" (seed: u64) {
  var rng = random.new(seed)
  for _ in 0..30 { expect_rules(small_job(edit rng)) }
}

test "the rules hold for the ordinary call, on light and dark paper" (seed: u64) {
  var rng = random.new(seed)
  expect_rules(ordinary_job(edit rng))
}

test "the rules hold for tall pages of lines and figures" (seed: u64) {
  var rng = random.new(seed)
  for _ in 0..5 { expect_rules(lined_job(edit rng)) }
}

test "the rules hold for tables, panels and other pictures with backdrop" (seed: u64) {
  var rng = random.new(seed)
  for _ in 0..5 {
    expect_rules(table_job(edit rng))
    expect_rules(small_job(edit rng).seeking_backdrop([none, some(2), 3][rng.below(3)]))
  }

  expect_rules(lined_job(edit rng).seeking_backdrop(2 + rng.below(30)))
}

test "no ink is crossed, and nothing refused, if steps could divide the picture" (seed: u64) {
  var rng = random.new(seed)
  for job in [tight_job(edit rng), tight_job(edit rng), small_job(edit rng)] {
    expect_rules(job)
    if job.best_clean_division() is not none {
      expect not split(job.picture, job.heights, job.options).any(page => page.starts_in_ink)
    }
  }
}

fn expect_fewest_tight_cuts(job: Job) {
  expect_rules(job)
  (fewest_tight_cuts, fewest_pages) = job.best_clean_division() else return
  pages = split(job.picture, job.heights, job.options)
  expect not pages.any(page => page.starts_in_ink)
  expect cuts_of(pages).count(((top, bottom)) => job.is_tight(top, bottom)) == fewest_tight_cuts

  // A step isn't stretched just to fit a min or a header's room, and so save a page.
  if job.heights.all(height => height.min == 1) and job.options.headers.is_empty() {
    expect pages.size == fewest_pages
  }
}

test "there are as few tight cuts as can be, and then as few pages" (seed: u64) {
  var rng = random.new(seed)
  for job in [lined_job(edit rng), tight_job(edit rng), small_job(edit rng)] {
    expect_fewest_tight_cuts(job)
  }
}

fn expect_best_division(job: Job) {
  max_step = job.options.max_step else min((job.typical_page() + 7) / 8, job.picture.width)
  best = job.best_score(max_step)
  pages = split(job.picture, job.heights, job.options) catch _ {
    expect best is none or not job.options.headers.is_empty()
    return
  }

  var score = Score { damage: job.damage_of(pages) }
  for page in pages { score = score.with_page(job.gap_lost_on(page)) }

  // A step isn't stretched to fit a header's room, or to save a page.
  if max_step == 0 {
    expect best == score
  } else if not job.options.headers.is_empty() {
    expect job.best_score(0) is not some(straight) or score <= straight

    // It takes a second header for a step's higher top to leave more room.
    if job.options.headers.size == 1 {
      expect best.map(found => Score { ..found, pages: pages.size }) == score
    }
  } else if job.heights.all(height => height.min == 1) {
    expect best == score
  } else {
    expect best?.damage == score.damage
  }
}

test "no division has less detail, or then tight cuts, backdrop or pages" (seed: u64) {
  var rng = random.new(seed)
  small = small_job(edit rng).seeking_backdrop(2)
  columns = tight_job(edit rng).seeking_backdrop(2 + rng.below(8))
  for job in [table_job(edit rng), table_job(edit rng), small, columns] {
    expect_best_division(job)
  }
}

// The same call with a gap, and with a header near the top if it had none.
fn Job.with_gap(self, edit rng: Rng) -> Job {
  header_gap = 1 + rng.below([3, @typical_page() / 2 + 1, 2 * @picture.height][rng.below(5) / 2])
  top = rng.below(min(3, @picture.height))
  header = Header { top, bottom: top + 1, until: top + rng.below(2 * @picture.height) }
  headers = if @options.headers.is_empty() { [header] } else { @options.headers }
  Job { ..self, options: Options { ..@options, header_gap, headers } }
}

test "the rules and the order of choices hold with a gap below each header" (seed: u64) {
  var rng = random.new(seed)
  for job in [small_job(edit rng), tight_job(edit rng), lined_job(edit rng)] {
    spaced = job.with_gap(edit rng)
    expect_fewest_tight_cuts(spaced)
    expect_best_division(spaced)
  }

  for job in [table_job(edit rng), table_job(edit rng), small_job(edit rng).seeking_backdrop(2)] {
    spaced = job.with_gap(edit rng)
    expect_rules(spaced)
    expect_best_division(spaced)
  }
}

fn expect_harmless_gap(job: Job) {
  cramped = split(job.picture, job.heights, Options { ..job.options, header_gap: 0 }) catch _ {
    return
  }

  spaced = split(job.picture, job.heights, job.options)

  // A gap may let blank bands meet the mins, and then they come first even if they're tight.
  has_new_bands = job.options.seek_backdrop
    and severed(owners(job, spaced), (x, y) => job.is_ink(x, y)).is_empty()
    and not severed(owners(job, cramped), (x, y) => job.is_ink(x, y)).is_empty()
  expect has_new_bands or job.damage_of(spaced) <= job.damage_of(cramped)
}

test "a gap never brings a refusal, or worse cuts than there'd be without it" (seed: u64) {
  var rng = random.new(seed)
  for job in backdrop_jobs(edit rng) + [small_job(edit rng), tight_job(edit rng)] {
    expect_harmless_gap(job.with_gap(edit rng))
  }

  // Where a tall header takes over from a short one, a longer step can leave more room.
  for _ in 0..10 {
    job = tight_job(edit rng)
    short = Header { top: 1, bottom: 2, until: 3 + rng.below(12) }
    headers = [Header { top: 0, bottom: 2 + rng.below(3) }, short]
    options = Options { ..job.options, protected: [], headers, header_gap: 1 + rng.below(4) }
    expect_harmless_gap(Job { ..job, options })
  }
}

// This compares two calls, so it needs no model of where the cuts go or what's repeated.
test "where there's room, a gap only moves what's below the header" (seed: u64) {
  var rng = random.new(seed)
  for job in backdrop_jobs(edit rng) + [small_job(edit rng), tight_job(edit rng)] {
    options = job.with_gap(edit rng).options

    // The second page has room for all that's left, with any gap.
    heights = [job.heights[0], PageHeight { max: 5 * job.picture.height }]
    spaced = split(job.picture, heights, options) catch _ { [] }
    cramped = split(job.picture, heights, Options { ..options, header_gap: 0 }) catch _ { [] }
    expect spaced.is_empty() == cramped.is_empty()
    expect spaced == cramped.map(page => moved_down(page, options.header_gap))
  }
}

fn moved_down(page: Page, gap: Int) -> Page {
  if not page.regions.any(region => region.kind is :header) { return page }
  regions = page.regions.map(region => {
    Region { ..region, page_y: region.page_y + if region.kind is :header { 0 } else { gap } }
  })

  Page { ..page, height: page.height + gap, regions }
}

test "with no headers given, header_gap changes nothing" (seed: u64) {
  var rng = random.new(seed)
  for job in plain_jobs(edit rng) + backdrop_jobs(edit rng) {
    options = Options { ..job.options, headers: [] }
    spaced = Options { ..options, header_gap: [1 + rng.below(9), 1 << 56][rng.below(2)] }
    expect Job { ..job, options: spaced }.answer() == Job { ..job, options }.answer()
    expect find_headers(job.picture, spaced) == find_headers(job.picture, options)
  }
}

// A hash of all that's returned for the jobs of some seeds.
fn digest_of_answers(seeds: Int, jobs_of: fn(edit Rng) -> List<Job> fails WrongSize) -> Int {
  var digest = 0
  for seed in 0..seeds {
    var rng = random.new(u64(seed))
    for job in jobs_of(edit rng) {
      for byte in "{job.answer()}{find_headers(job.picture, job.options)}".bytes {
        digest = (digest * 257 + byte) % 1_000_000_007
      }
    }
  }

  digest
}

fn Job.answer(self) -> Text {
  "{split(@picture, @heights, @options)}" catch e { "{e}" }
}

fn plain_jobs(edit rng: Rng) -> List<Job> {
  [small_job(edit rng), ordinary_job(edit rng), tight_job(edit rng), lined_job(edit rng)]
}

fn backdrop_jobs(edit rng: Rng) -> List<Job> {
  [
    table_job(edit rng),
    table_job(edit rng),
    small_job(edit rng).seeking_backdrop(2),
    lined_job(edit rng).seeking_backdrop(2 + rng.below(30)),
  ]
}

// The digest was taken before there was a seek_backdrop.
test "without seek_backdrop, the answers are as they always were" {
  expect digest_of_answers(300, plain_jobs) == 941_219_106
}

// The digest was taken when ruled cuts came to be excused only their uprights.
test "with seek_backdrop, the answers stay as they are" {
  expect digest_of_answers(300, backdrop_jobs) == 345_303_460
}

// The backdrop jobs where a cut just below a rule can cross nothing but uprights.
fn upright_jobs(edit rng: Rng) -> List<Job> {
  backdrop_jobs(edit rng).filter(job => {
    every y in 1..job.picture.height {
      job.rule_above(y) is none or job.backdrop_beside_uprights(y) == 0
    }
  })
}

// The digest was taken before there were uprights, of answers that were older than header_gap.
test "where rules have only uprights below them, the answers are as they always were" {
  expect digest_of_answers(300, upright_jobs) == 161_402_719
}
