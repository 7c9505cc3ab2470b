// Finds the best ways to divide a picture by trying every cut that the slow model allows.
import ./model { Job, gap_lost, is_allowed }

// Whether straight cuts that miss what's protected can divide the picture, at rows that are wanted.
pub fn can_divide(job: Job, is_wanted: fn(Int) -> Bool) -> Bool {
  kept_whole = job.kept_whole()
  is_usable = List.filled_by(job.picture.height, y => {
    y > 0 and is_wanted(y) and not kept_whole.any(rect => rect.y < y < rect.y + rect.height)
  })

  var starts = Set.of([0])
  for page in 0..job.picture.height {
    allowed = job.height_of(page)
    var ends = Set<Int>()
    for start in starts {
      (origin, gap) = (start - job.repeated_at(start), job.gap_at(start))
      if job.picture.height - origin <= allowed.max { return true }
      for end in start + 1..job.picture.height {
        if is_allowed(end - origin, gap, allowed) and is_usable[end] { ends.add(end) }
      }
    }

    starts = ends
  }

  false
}

// Whether NOTES.md allows a cut from top to bottom that parts no ink and nothing protected.
fn has_clean_cut(job: Job, top: Int, bottom: Int) -> Bool {
  kept_whole = job.kept_whole()
  clean_rows = job.columns_at(top, bottom).map(column => {
    List.filled_by(bottom - top + 1, i => top + i).filter(y => {
      not column.any(x => {
        job.is_crossed(x, y) or kept_whole.any(rect => rect.contains(x, y) and rect.y < y)
      })
    })
  })

  if clean_rows.any(rows => rows.is_empty()) { return false }
  has_straight_cut = any y in top..bottom + 1 { clean_rows.all(rows => rows.has(y)) }
  top == bottom
    or (not has_straight_cut
      and clean_rows.any(rows => rows.has(top) and not rows.has(bottom))
      and clean_rows.any(rows => rows.has(bottom) and not rows.has(top)))
}

// The fewest tight cuts, and then the fewest pages, with which clean cuts, straight or stepped, can
// divide the picture. It tries every top and bottom.
pub fn best_clean_division(job: Job) -> (Int, Int)? {
  max_step = job.options.max_step else min((job.typical_page() + 7) / 8, job.picture.width)
  var clean = List<(Int, Int, Bool)>()
  for top in 1..job.picture.height {
    for bottom in top..min(top + max_step + 1, job.picture.height) {
      if has_clean_cut(job, top, bottom) { clean.push((top, bottom, job.is_tight(top, bottom))) }
    }
  }

  // For each cut that a page can begin at, the fewest tight cuts down to there.
  var uppers = Map.of_pairs([((0, 0), 0)]), best: (Int, Int)? = none
  for page in 0..job.picture.height {
    allowed = job.height_of(page)
    var lowers = Map<(Int, Int), Int>()
    for upper, tight_cuts in uppers {
      if best is some(found) and found.0 <= tight_cuts { continue }
      (origin, gap) = (upper.0 - job.header_rows(upper.0), job.gap_at(upper.0))
      if job.picture.height - origin <= allowed.max { best = (tight_cuts, page + 1) }
      for (top, bottom, is_tight) in clean {
        if upper.1 < top and is_allowed(bottom - origin, gap, allowed) {
          count = tight_cuts + Int(is_tight)
          lowers[(top, bottom)] = min(count, lowers.get((top, bottom)) else count)
        }
      }
    }

    uppers = lowers
  }

  best
}

// A cut, with the rows that the next page repeats above its top, and what the cut is judged by.
pub data Place { top: Int, bottom: Int, lead: Int, detail: Int, is_tight: Bool, backdrop: Int }

// The cut that has this row at each x, without any rule.
pub fn place_at(job: Job, rows: [Int]) -> Place {
  (top, bottom) = (rows.min() else panic("no x"), rows.max() else panic("no x"))
  (detail, backdrop) = job.crossed(List.filled_by(rows.size, x => (x, rows[x])))
  lead = job.header_rows(top) + if detail > 0 { min(job.overlap(), top) } else { 0 }
  is_tight = job.is_tight(top, bottom)
    or (backdrop > 0 and Job { ..job, inked: job.detail }.is_tight(top, bottom))
  Place { top, bottom, lead, detail, is_tight, backdrop }
}

// The ways to cut straight at this row. The last is the ruled one, if there is one.
pub fn straight_places(job: Job, y: Int) -> List<Place> {
  if job.crosses_protected(y) { return [] }
  plain = place_at(job, List.filled(job.picture.width, y))
  rule = job.rule_at(y) else return [plain]
  [plain, Place { ..plain, lead: plain.lead + rule, backdrop: job.backdrop_beside_uprights(y) }]
}

// The step from top to bottom that takes each column at a best row, if NOTES.md allows one.
fn stepped_place(job: Job, top: Int, bottom: Int) -> Place? {
  kept_whole = job.kept_whole()
  ys = List.filled_by(bottom - top + 1, i => top + i)
  var rows = List.filled(job.picture.width, top), choices = List<List<Int>>()
  for column in job.columns_at(top, bottom) {
    allowed = ys.filter(y => {
      not column.any(x => kept_whole.any(rect => rect.contains(x, y) and rect.y < y))
    })

    least = try allowed.map(y => job.crossed(column.map(x => (x, y)))).min()
    best = allowed.filter(y => job.crossed(column.map(x => (x, y))) == least)
    for x in column {
      rows[x] = if best.has(bottom) { bottom } else { best[0] }
    }

    choices.push(best)
  }

  is_step = not ys.any(y => choices.all(best => best.has(y)))
    and choices.any(best => best.has(top) and not best.has(bottom))
    and choices.any(best => best.has(bottom) and not best.has(top))
  if is_step { place_at(job, rows) } else { none }
}

// What a division is judged by, in order.
pub data Score {
  damage: (Int, Int, Int) = (0, 0, 0),  // Its detail, tight cuts and backdrop.
  short_gaps: Int = 0,
  lost_rows: Int = 0,
  pages: Int = 0,
}

Score is Ordered

// With one more page, which gives up this much of its gap.
pub fn Score.with_page(self, lost: Int) -> Score {
  Score {
    ..self,
    short_gaps: @short_gaps + Int(lost > 0),
    lost_rows: @lost_rows + lost,
    pages: @pages + 1,
  }
}

// The best of all the ways to divide the picture that keep the promise about blank bands.
pub fn best_score(job: Job, max_step: Int) -> Score? {
  has_bands = can_divide(job, y => not job.crosses_ink(y))
  gaps = List.filled_by(job.picture.height, y => job.gap_at(y))
  var places = List<Place>()
  for top in 1..job.picture.height {
    if not (has_bands and job.crosses_ink(top)) { places.append(straight_places(job, top)) }
    for bottom in top + 1..min(top + max_step + 1, job.picture.height) {
      step = stepped_place(job, top, bottom) else continue
      if not has_bands or step.detail + step.backdrop == 0 { places.push(step) }
    }
  }

  // For each bottom, origin and gap of a cut that a page can begin at, the best way down to there.
  var uppers = Map.of_pairs([((0, 0, 0), Score {})]), best: Score? = none
  for page in 0..job.picture.height {
    allowed = job.height_of(page)
    var lowers = Map<(Int, Int, Int), Score>()
    for (end, origin, gap), above in uppers {
      if best is some(found) and found <= above.with_page(0) { continue }
      if job.picture.height - origin <= allowed.max {
        score = above.with_page(gap_lost(job.picture.height - origin, gap, allowed))
        best = min(score, best else score)
      }

      (detail, tight_cuts, backdrop) = above.damage
      for place in places {
        if end >= place.top or not is_allowed(place.bottom - origin, gap, allowed) { continue }
        key = (place.bottom, place.top - place.lead, gaps[place.top])
        score = Score {
          ..above.with_page(gap_lost(place.bottom - origin, gap, allowed)),
          damage: (
            detail + place.detail,
            tight_cuts + Int(place.is_tight),
            backdrop + place.backdrop,
          ),
        }

        lowers[key] = min(score, lowers.get(key) else score)
      }
    }

    uppers = lowers
  }

  best
}
