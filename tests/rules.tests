// Tries the rules in NOTES.md on random pictures.
import pagecut { Header, Options, Page, PageHeight, Region, find_headers, split }
import random
import ./checks {
  answer_to, expect_best_division, expect_fewest_tight_cuts, expect_harmless_gap, expect_rules,
}
import ./model { Job }
import ./random_jobs {
  backdrop_jobs, lined_job, ordinary_job, plain_jobs, small_job, staggered_job, table_job, with_gap,
}
import ./searches { best_clean_division }

test "the rules hold for small pictures, with any options" (seed: u64) {
  var rng = random.new(seed)
  for _ in 0..30 { expect_rules(small_job(edit rng)) }
}

test "the rules hold for the ordinary call, on light and dark paper" (seed: u64) {
  var rng = random.new(seed)
  expect_rules(ordinary_job(edit rng))
}

test "the rules hold for tall pages of lines and figures" (seed: u64) {
  var rng = random.new(seed)
  for _ in 0..5 { expect_rules(lined_job(edit rng)) }
}

test "the rules hold for tables, panels and other pictures with backdrop" (seed: u64) {
  var rng = random.new(seed)
  for _ in 0..5 {
    expect_rules(table_job(edit rng))
    expect_rules(small_job(edit rng).seeking_backdrop([none, some(2), 3][rng.below(3)]))
  }

  expect_rules(lined_job(edit rng).seeking_backdrop(2 + rng.below(30)))
}

test "no ink is crossed, and nothing refused, if steps could divide the picture" (seed: u64) {
  var rng = random.new(seed)
  for job in [staggered_job(edit rng), staggered_job(edit rng), small_job(edit rng)] {
    expect_rules(job)
    if best_clean_division(job) is not none {
      expect not split(job.picture, job.heights, job.options).any(page => page.starts_in_ink)
    }
  }
}

test "there are as few tight cuts as can be, and then as few pages" (seed: u64) {
  var rng = random.new(seed)
  for job in [lined_job(edit rng), staggered_job(edit rng), small_job(edit rng)] {
    expect_fewest_tight_cuts(job)
  }
}

test "no division has less detail, or then tight cuts, backdrop or pages" (seed: u64) {
  var rng = random.new(seed)
  small = small_job(edit rng).seeking_backdrop(2)
  columns = staggered_job(edit rng).seeking_backdrop(2 + rng.below(8))
  for job in [table_job(edit rng), table_job(edit rng), small, columns] {
    expect_best_division(job)
  }
}

test "the rules and the order of choices hold with a gap below each header" (seed: u64) {
  var rng = random.new(seed)
  for job in [small_job(edit rng), staggered_job(edit rng), lined_job(edit rng)] {
    spaced = with_gap(job, edit rng)
    expect_fewest_tight_cuts(spaced)
    expect_best_division(spaced)
  }

  for job in [table_job(edit rng), table_job(edit rng), small_job(edit rng).seeking_backdrop(2)] {
    spaced = with_gap(job, edit rng)
    expect_rules(spaced)
    expect_best_division(spaced)
  }
}

test "a gap never brings a refusal, or worse cuts than there'd be without it" (seed: u64) {
  var rng = random.new(seed)
  for job in backdrop_jobs(edit rng) + [small_job(edit rng), staggered_job(edit rng)] {
    expect_harmless_gap(with_gap(job, edit rng))
  }

  // Where a tall header takes over from a short one, a longer step can leave more room.
  for _ in 0..10 {
    job = staggered_job(edit rng)
    short = Header { top: 1, bottom: 2, until: 3 + rng.below(12) }
    headers = [Header { top: 0, bottom: 2 + rng.below(3) }, short]
    options = Options { ..job.options, protected: [], headers, header_gap: 1 + rng.below(4) }
    expect_harmless_gap(Job { ..job, options })
  }
}

// This compares two calls, so it needs no model of where the cuts go or what's repeated.
test "where there's room, a gap only moves what's below the header" (seed: u64) {
  var rng = random.new(seed)
  for job in backdrop_jobs(edit rng) + [small_job(edit rng), staggered_job(edit rng)] {
    options = with_gap(job, edit rng).options

    // The second page has room for all that's left, with any gap.
    heights = [job.heights[0], PageHeight { max: 5 * job.picture.height }]
    spaced = split(job.picture, heights, options) catch _ { [] }
    cramped = split(job.picture, heights, Options { ..options, header_gap: 0 }) catch _ { [] }
    expect spaced.is_empty() == cramped.is_empty()
    expect spaced == cramped.map(page => moved_down(page, options.header_gap))
  }
}

fn moved_down(page: Page, gap: Int) -> Page {
  if not page.regions.any(region => region.kind is :header) { return page }
  regions = page.regions.map(region => {
    Region { ..region, page_y: region.page_y + if region.kind is :header { 0 } else { gap } }
  })

  Page { ..page, height: page.height + gap, regions }
}

test "with no headers given, header_gap changes nothing" (seed: u64) {
  var rng = random.new(seed)
  for job in plain_jobs(edit rng) + backdrop_jobs(edit rng) {
    options = Options { ..job.options, headers: [] }
    spaced = Options { ..options, header_gap: [1 + rng.below(9), 1 << 56][rng.below(2)] }
    expect answer_to(Job { ..job, options: spaced }) == answer_to(Job { ..job, options })
    expect find_headers(job.picture, spaced) == find_headers(job.picture, options)
  }
}
