// Tries the rules in NOTES.md on random pictures. The checks go pixel by pixel, and use nothing of
// the package's but its answer.
import pagecut { Header, Options, Page, PageHeight, Picture, Rect, split }
import random { Rng }

data Job { picture: Picture, heights: List<PageHeight>, options: Options }

fn random_rect(edit rng: Rng, width: Int, height: Int) -> Rect {
  Rect {
    x: rng.below(width),
    y: rng.below(height),
    width: 1 + rng.below(4),
    height: 1 + rng.below(7),
  }
}

fn random_job(edit rng: Rng) -> Job {
  width = 1 + rng.below(10)
  height = 1 + rng.below(28)
  blots = List.filled_by(rng.below(14), _ => random_rect(edit rng, width, height))
  pixels = List.filled_by(width * height, i => {
    is_inked = blots.any(blot => blot.contains(i % width, i / width))
    u8(if is_inked { rng.below(239) } else { 239 + rng.below(17) })
  })

  heights = List.filled_by(1 + rng.below(3), _ => {
    most = 1 + rng.below(12)
    PageHeight { max: most, min: 1 + rng.below(2) * rng.below(most) }
  })

  headers = List.filled_by(rng.below(2) * rng.below(3), _ => {
    top = rng.below(height)
    Header { top, bottom: min(top + 1 + rng.below(3), height), until: top + rng.below(30) }
  })

  options = Options {
    headers,
    background: 255,
    overlap: rng.below(4),
    max_step: rng.below(6),
    min_gutter: 1 + rng.below(2),
    protected: List.filled_by(rng.below(3), _ => random_rect(edit rng, width, height)),
  }

  Job { picture: Picture.new(width, height, pixels), heights, options }
}

fn Job.height_of(self, page: Int) -> PageHeight { @heights[min(page, @heights.size - 1)] }

fn Job.is_ink(self, x: Int, y: Int) -> Bool {
  0 <= x < @picture.width
    and 0 <= y < @picture.height
    and @picture.pixels[y * @picture.width + x] < 239
}

fn Job.is_blank_row(self, y: Int) -> Bool {
  every x in 0..@picture.width { not @is_ink(x, y) }
}

fn Job.overlap(self) -> Int { @options.overlap else panic("every job sets it") }

// The header that a page repeats if it begins at this row.
fn Job.header_at(self, y: Int) -> Header? {
  opens_with_one = @options.headers.any(header => {
    y <= header.top and every between in y..header.top { @is_blank_row(between) }
  })

  if opens_with_one { return none }
  applying = @options.headers.filter(header => header.bottom <= y < header.until)
  applying.sorted_by(header => header.top).last()
}

// The protected rectangles and the headers.
fn Job.kept_whole(self) -> List<Rect> {
  @options.protected + @options.headers.map(header => {
    Rect { x: 0, y: header.top, width: @picture.width, height: header.bottom - header.top }
  })
}

// The rows that a page repeats if it begins with a straight cut at this row.
fn Job.repeated_at(self, y: Int) -> Int {
  crosses_ink = any x in 0..@picture.width {
    @is_ink(x, y) and (@is_ink(x - 1, y - 1) or @is_ink(x, y - 1) or @is_ink(x + 1, y - 1))
  }

  header_rows = if @header_at(y) is some(header) { header.bottom - header.top } else { 0 }
  header_rows + if crosses_ink { min(@overlap(), y) } else { 0 }
}

// Whether straight cuts that miss what's protected can divide the picture, at rows that are wanted.
fn Job.can_divide(self, is_wanted: fn(Int) -> Bool) -> Bool {
  kept_whole = @kept_whole()
  var starts = Set.of([0])
  for page in 0..@picture.height {
    allowed = @height_of(page)
    var ends = Set<Int>()
    for start in starts {
      origin = start - @repeated_at(start)
      if @picture.height - origin <= allowed.max { return true }
      for end in start + 1..@picture.height {
        is_safe = not kept_whole.any(rect => rect.y < end < rect.y + rect.height)
        if allowed.min <= end - origin <= allowed.max and is_safe and is_wanted(end) {
          ends.add(end)
        }
      }
    }

    starts = ends
  }

  false
}

// The page of each pixel, by row and then by x.
fn owners(job: Job, pages: [Page]) -> List<List<Int>> {
  var owner = List.filled(job.picture.height, List.filled(job.picture.width, -1))
  for index, page in pages {
    for region in page.regions.filter(region => region.kind is :body) {
      for y in region.source.y..region.source.y + region.source.height {
        for x in region.source.x..region.source.x + region.source.width {
          expect owner[y][x] == -1
          owner[y][x] = index
        }
      }
    }
  }

  expect owner.all(row => not row.has(-1))
  owner
}

// The inked pixels that touch ink on an earlier page.
fn severed(job: Job, owner: [List<Int>]) -> List<(Int, Int)> {
  var found = List<(Int, Int)>()
  for y, row in owner {
    for x, page in row {
      touches = any near_y in y - 1..y + 2 {
        any near_x in x - 1..x + 2 { job.is_ink(near_x, near_y) and owner[near_y][near_x] < page }
      }

      if job.is_ink(x, y) and touches { found.push((x, y)) }
    }
  }

  found
}

fn expect_heights(job: Job, pages: [Page]) {
  for index, page in pages {
    expect page.height <= job.height_of(index).max
    expect page.height >= job.height_of(index).min or index == pages.size - 1
    expect page.regions.all(r => r.page_y >= 0 and r.page_y + r.source.height <= page.height)
  }
}

fn expect_overlaps(job: Job, pages: [Page], owner: [List<Int>]) {
  cut_pixels = severed(job, owner)
  for index, page in pages {
    on_page = cut_pixels.filter(((x, y)) => owner[y][x] == index)
    overlaps = page.regions.filter(region => region.kind is :overlap)
    expect page.starts_in_ink == not on_page.is_empty()
    expect page.starts_in_ink or overlaps.is_empty()
    for (x, y) in on_page {
      for above in max(y - job.overlap(), 0)..y {
        expect overlaps.any(region => region.source.contains(x, above))
      }
    }
  }
}

// No region is drawn over another, and all but the header line up as they do in the picture.
fn expect_placed(page: Page) {
  var drawn = Set<(Int, Int)>()
  for region in page.regions {
    for y in region.page_y..region.page_y + region.source.height {
      for x in region.source.x..region.source.x + region.source.width {
        expect not drawn.has((x, y))
        drawn.add((x, y))
      }
    }
  }

  others = page.regions.filter(region => region.kind is not :header)
  expect Set.of(others.map(region => region.source.y - region.page_y)).size == 1
}

fn expect_header(job: Job, page: Page) {
  start = page.regions.filter(region => region.kind is :body).map(region => region.source.y).min()
  wanted = job.header_at(start else panic("a page has no body"))
  shown = page.regions.first_where(region => region.kind is :header)
  expect shown?.source.y == wanted?.top
}

fn expect_whole(rect: Rect, owner: [List<Int>]) {
  for row in owner[rect.y..].first_items(rect.height) {
    expect row[rect.x..].first_items(rect.width).all(page => page == owner[rect.y][rect.x])
  }
}

fn expect_rules(job: Job) {
  pages = split(job.picture, job.heights, job.options) catch e {
    expect e is :stuck(_) and not job.can_divide(_ => true)
    return
  }

  owner = owners(job, pages)
  expect_heights(job, pages)
  expect_overlaps(job, pages, owner)
  for page in pages {
    expect_placed(page)
    expect_header(job, page)
  }

  for rect in job.kept_whole() { expect_whole(rect, owner) }
  if job.can_divide(y => job.is_blank_row(y - 1) or job.is_blank_row(y)) {
    expect severed(job, owner).is_empty()
  }
}

test "the rules hold for random pictures" (seed: u64) {
  var rng = random.new(seed)
  for _ in 0..20 { expect_rules(random_job(edit rng)) }
}
