// Random calls of split. The digests depend on each number that's drawn here, and on their order.
import pagecut { Header, Options, PageHeight, Picture, Rect, estimate_background }
import random { Rng }
import ./model { Job }

fn random_rect(edit rng: Rng, width: Int, height: Int) -> Rect {
  Rect {
    x: rng.below(width),
    y: rng.below(height),
    width: 1 + rng.below(4),
    height: 1 + rng.below(7),
  }
}

fn random_heights(edit rng: Rng, shortest: Int, tallest: Int) -> List<PageHeight> {
  List.filled_by(1 + rng.below(3), _ => {
    most = shortest + rng.below(tallest - shortest + 1)
    PageHeight { max: most, min: 1 + rng.below(2) * rng.below(most) }
  })
}

// A brightness that's from `least` to `most` away from the paper's.
fn random_shade(edit rng: Rng, paper: Int, least: Int, most: Int) -> u8 {
  distance = least + rng.below(min(most, max(paper, 255 - paper)) - least + 1)
  is_darker = paper + distance > 255 or (distance <= paper and rng.below(2) == 0)
  u8(if is_darker { paper - distance } else { paper + distance })
}

// A small picture of blots on paper of any brightness, where each option may be left out.
pub fn small_job(edit rng: Rng) -> Job {
  width = 1 + rng.below(10)
  height = 1 + rng.below(28)
  paper = [255, 0, rng.below(256)][rng.below(3)]
  tolerance = u8([16, 0, rng.below(100)][rng.below(3)])
  blots = List.filled_by(rng.below(14), _ => random_rect(edit rng, width, height))
  pixels = List.filled_by(width * height, i => {
    if blots.any(blot => blot.contains(i % width, i / width)) {
      random_shade(edit rng, paper, tolerance + 1, 255)
    } else {
      random_shade(edit rng, paper, 0, tolerance)
    }
  })

  headers = List.filled_by(rng.below(2) * rng.below(3), _ => {
    top = rng.below(height)
    Header { top, bottom: min(top + 1 + rng.below(5), height), until: top + rng.below(30) }
  })

  var options = Options { headers, tolerance, seek_headers: rng.below(2) == 0 }
  options.protected = List.filled_by(rng.below(3), _ => random_rect(edit rng, width, height))
  if rng.below(4) > 0 { options.background = u8(paper) }
  if rng.below(4) > 0 { options.overlap = rng.below(4) }
  if rng.below(4) > 0 { options.max_step = rng.below(6) }
  if rng.below(4) > 0 { options.min_gutter = 1 + rng.below(2) }

  // The blots may cover more than the paper does. The rules then go by whatever was estimated.
  picture = Picture.new(width, height, pixels)
  background = options.background else estimate_background(picture, tolerance)
  inked = pixels.map(pixel => (Int(pixel) - background).abs() > tolerance)
  Job { picture, heights: random_heights(edit rng, 1, 12), options, inked, detail: inked }
}

// Columns of text and figures on noisy paper, light or dark, with no options at all. What's ink is
// known from how it was drawn, so this tries the estimate of the background too.
pub fn ordinary_job(edit rng: Rng) -> Job {
  width = 40 + rng.below(140)
  height = 60 + rng.below(140)
  columns = 1 + rng.below(3)
  pitch = (width - 12) / columns
  var inked = List.filled(width * height, false)
  for column in 0..columns {
    left = 6 + column * pitch
    var top = rng.below(6)
    while top < height {
      bottom = top + if rng.below(8) == 0 { 10 + rng.below(70) } else { 3 + rng.below(5) }
      for x in left..left + pitch - rng.below(5) by 3 {
        for y in top + rng.below(2)..min(bottom, height) { inked[y * width + x] = true }
      }

      top = bottom + 1 + rng.below(3)
    }
  }

  paper = [255, 0, 215 + rng.below(40), rng.below(40)][rng.below(4)]
  pixels = inked.map(is_ink => {
    if is_ink {
      random_shade(edit rng, paper, 60, 255)
    } else {
      random_shade(edit rng, paper, 0, 5)
    }
  })

  picture = Picture.new(width, height, pixels)
  Job {
    picture,
    heights: random_heights(edit rng, 20, 110),
    options: Options {},
    inked,
    detail: inked,
  }
}

// Columns whose gaps are seldom level, on pages that have little choice of height.
pub fn staggered_job(edit rng: Rng) -> Job {
  columns = 2 + rng.below(2)
  width = 2 * columns - 1
  height = 8 + rng.below(20)
  inked = List.filled_by(width * height, i => i % width % 2 == 0 and rng.below(6) > 0)
  picture = Picture.new(width, height, inked.map(is_ink => u8(if is_ink { 0 } else { 255 })))
  heights = List.filled_by(1 + rng.below(2), _ => {
    least = 4 + rng.below(8)
    PageHeight { min: least, max: least + rng.below(3) }
  })

  protected =
    List.filled_by(rng.below(3), _ => { Rect { ..random_rect(edit rng, width, height), width: 1 } })

  options = Options { protected, background: 255, max_step: rng.below(8) }
  Job { picture, heights, options, inked, detail: inked }
}

// Two columns of lines, specks and figures, on pages so tall that a hundredth of one is a few rows.
pub fn lined_job(edit rng: Rng) -> Job {
  width = 6
  page = [100, 101, 200, 201 + rng.below(100)][rng.below(4)]
  height = page * (2 + rng.below(2)) - rng.below(30)
  margin = rng.below(20)
  var inked = List.filled(width * height, false), top = margin
  while top < height {
    rows = [1 + rng.below(4), 3 + rng.below(10), 1 + rng.below(page)][rng.below(9) / 4]

    // Two specks with no row between them don't touch if they're at different x's.
    for x in [2 * rng.below(2), 5].first_items(1 + rng.below(2)) {
      start = top + if x == 5 { rng.below(2) * rng.below(6) } else { 0 }
      for y in start..min(start + rows, height) { inked[y * width + x] = true }
    }

    top += rows + rng.below(5)
  }

  // Beside a vertical rule, every cut crosses ink.
  if rng.below(8) == 0 {
    for y in 0..height { inked[y * width + 3] = true }
  }

  picture = Picture.new(width, height, inked.map(is_ink => u8(if is_ink { 0 } else { 255 })))
  heights = List.filled_by(1 + rng.below(3), index => {
    most = page + Int(index != 1) * rng.below(2) * rng.below(20)
    PageHeight { max: most, min: [1, 1, most - rng.below(10), 1 + rng.below(most)][rng.below(4)] }
  })

  protected = List.filled_by(rng.below(3), _ => random_rect(edit rng, width, height))
  headers = List.filled_by(rng.below(2) * rng.below(4), _ => {
    row = [margin, rng.below(height)][rng.below(2)]
    Header { top: row, bottom: min(row + 1 + rng.below(8), height), until: row + rng.below(height) }
  })

  options = Options { protected, headers, background: 255, max_step: rng.below(8) }
  Job { picture, heights, options, inked, detail: inked }
}

// Rules, borders, panels and specks of text, on pages where a rule may be one row or two.
pub fn table_job(edit rng: Rng) -> Job {
  width = 7 + rng.below(6)
  page = [6 + rng.below(14), 6 + rng.below(14), 101][rng.below(3)]
  height = page + 1 + rng.below(min(2 * page, 110))
  var patches = List<(Rect, u8)>()
  for _ in 0..rng.below(4) {
    (y, rows) = (rng.below(2) * rng.below(height), [height, 1 + rng.below(height)][rng.below(2)])
    x = [0, width - 1, rng.below(width)][rng.below(3)]
    patches.push(
      (Rect { x, y, width: [1, 1, 1 + rng.below(width)][rng.below(3)], height: rows }, 128)
    )
  }

  (rule_rarity, text_rarity) = (2 + rng.below(page), 1 + rng.below(4))
  for y in 0..height {
    if rng.below(rule_rarity) == 0 {
      rule = Rect { x: rng.below(3), y, width: 3 + rng.below(width), height: 1 + rng.below(3) / 2 }
      patches.push((rule, 64))
    }

    if rng.below(text_rarity) == 0 {
      speck = Rect { x: rng.below(width), y, width: 1 + rng.below(2), height: 1 + rng.below(4) }
      patches.push((speck, u8(rng.below(3))))
    }
  }

  pixels = List.filled_by(width * height, i => {
    patches.last_where(patch => patch.0.contains(i % width, i / width))?.1 else 255
  })

  var options = Options { background: 255, max_step: rng.below(2) * rng.below(6) }
  options.protected = List.filled_by(rng.below(2), _ => random_rect(edit rng, width, height))
  options.headers = List.filled_by(rng.below(2) * rng.below(3), _ => {
    top = rng.below(2) * rng.below(height)
    Header { top, bottom: min(top + 1 + rng.below(3), height) }
  })

  if rng.below(2) == 0 { options.overlap = rng.below(4) }
  heights = List.filled_by(1 + rng.below(2), _ => {
    PageHeight { max: page, min: [1, 1, page - rng.below(4)][rng.below(3)] }
  })

  inked = pixels.map(pixel => pixel != 255)
  job = Job { picture: Picture.new(width, height, pixels), heights, options, inked, detail: inked }
  job.seeking_backdrop(3 + rng.below(4))
}

// The same call with a gap, and with a header near the top if it had none.
pub fn with_gap(job: Job, edit rng: Rng) -> Job {
  header_gap =
    1 + rng.below([3, job.typical_page() / 2 + 1, 2 * job.picture.height][rng.below(5) / 2])
  top = rng.below(min(3, job.picture.height))
  header = Header { top, bottom: top + 1, until: top + rng.below(2 * job.picture.height) }
  headers = if job.options.headers.is_empty() { [header] } else { job.options.headers }
  Job { ..job, options: Options { ..job.options, header_gap, headers } }
}

pub fn plain_jobs(edit rng: Rng) -> List<Job> {
  [small_job(edit rng), ordinary_job(edit rng), staggered_job(edit rng), lined_job(edit rng)]
}

pub fn backdrop_jobs(edit rng: Rng) -> List<Job> {
  [
    table_job(edit rng),
    table_job(edit rng),
    small_job(edit rng).seeking_backdrop(2),
    lined_job(edit rng).seeking_backdrop(2 + rng.below(30)),
  ]
}
