// Says which header a page repeats, and steers cuts to just above headers.
import ./pictures { Rect }
import ./plan { Cut }

// The rows from top up to bottom, which head the rows from there up to `until`.
pub data Header { top: Size, bottom: Size, until: Int = Int.max_value() }

pub fn Header.rect(self, width: Size) -> Rect {
  Rect { x: 0, y: @top, width, height: @bottom - @top }
}

// What the headers mean for a cut at each row.
pub type HeaderMap { repeated: List<Header?>, awkwardness: List<Int> }
  claim every entry in @repeated { entry is not some(header) or header.top < header.bottom }

// Only the given headers are repeated, and where several apply, a page repeats the lowest one.
pub fn HeaderMap.new(
  given: [Header],
  found: [Header],
  is_blank: [Bool],
  page_height: Int,
) -> HeaderMap {
  proved require every header in given { header.top < header.bottom <= is_blank.size }

  rows = is_blank.size
  var repeated = List<Header?>.filled(rows, none)
  for header in given.sorted_by(header => header.top) {
    for row in header.bottom..min(header.until, rows) { repeated[row] = header }

    // A page that opens with a header of its own needs no other.
    for row in first_cut_above(header, is_blank)..=header.top { repeated[row] = none }
  }

  headers = given + found
  worth = page_height.ceil_div(4)
  var awkwardness = List.filled(rows, 0)
  for header in headers {
    for row in first_cut_above(header, is_blank)..=header.top { awkwardness[row] = -worth }
  }

  // A header shouldn't be stranded at the foot of a page.
  for header in headers {
    for row in header.top + 1..last_cut_below(header, is_blank) + 1 { awkwardness[row] = worth }
  }

  HeaderMap { repeated, awkwardness }
}

// The header that's repeated on a page that begins at this row.
pub spec fn HeaderMap.at(self, row: Int) -> Header? {
  if 0 <= row < @repeated.size { @repeated[row] } else { none }
}

pub spec fn rows_of(header: Header?) -> Int {
  if header is some(h) { h.bottom - h.top } else { 0 }
}

// The header that's repeated on the page after a cut.
pub fn HeaderMap.after(self, cut: Cut) -> Header? { @repeated[cut.top] }

// Leaves room on the next page for its header, and makes the cut more or less attractive.
pub fn HeaderMap.adjust(self, cut: Cut) -> Cut {
  room = if @after(cut) is some(header) { header.bottom - header.top } else { 0 }
  Cut { ..cut, lead: cut.lead + room, awkwardness: cut.awkwardness + @awkwardness[cut.top] }
}

// The highest cut that has no ink between it and the header.
fn first_cut_above(header: Header, is_blank: [Bool]) -> Int {
  (is_blank[..header.top].find_last_where(blank => not blank) else -1) + 1
}

// The lowest cut that has no ink between the header and it.
fn last_cut_below(header: Header, is_blank: [Bool]) -> Int {
  gap = is_blank[header.bottom..].find(false) else return is_blank.size - 1
  header.bottom + gap
}
