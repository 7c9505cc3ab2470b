// Says which header a page repeats, and steers cuts to just above headers.
import ./cuts { Cut }
import ./pictures { Rect }

// The rows from top up to bottom, which head the rows from there up to `until`.
pub data Header { top: Size, bottom: Size, until: Int = Int.max_value() }

pub fn Header.rect(self, width: Size) -> Rect {
  Rect { x: 0, y: @top, width, height: @bottom - @top }
}

// The header that a page repeats if it begins at this row. A page that opens with a header of its
// own, after only rows with no detail, needs no other.
pub spec fn header_at(given: [Header], lacks_detail: [Bool], row: Int) -> Header? {
  if given.any(header => opens_with(header, lacks_detail, row)) {
    none
  } else {
    lowest_over(given, row)
  }
}

spec fn opens_with(header: Header, lacks_detail: [Bool], row: Int) -> Bool {
  row <= header.top and every between in row..header.top { lacks_detail.get(between) == true }
}

// The lowest of the headers that head this row. The later one wins a tie.
spec fn lowest_over(given: [Header], row: Int) -> Header? {
  claim if result is some(header) { given.has(header) and header.bottom <= row < header.until }

  last = given.last() else return none
  other = lowest_over(given[..given.size - 1], row)
  is_lower = other is not some(header) or header.top <= last.top
  if last.bottom <= row < last.until and is_lower { last } else { other }
}

// What the headers mean for a cut at each row.
pub type HeaderMap {
  repeated: List<Header?>,
  pub readonly awkwardness: List<Int>,  // It's below 0 just above a header, and above 0 just below.
  pub readonly gap: Size,               // The empty rows below a header that's repeated.
}
  claim @awkwardness.size == @repeated.size
  claim every entry in @repeated {
    entry is not some(header) or header.top < header.bottom <= @repeated.size
  }

pub spec fn HeaderMap.rows(self) -> Int { @repeated.size }

// Only the given headers are repeated.
pub fn HeaderMap.new(
  given: [Header],
  found: [Header],
  lacks_detail: [Bool],
  page_height: Size,
  gap: Size = 0,
) -> HeaderMap {
  proved require every header in given { header.top < header.bottom <= lacks_detail.size }
  proved require every header in found { header.top < header.bottom <= lacks_detail.size }
  claim result.rows() == lacks_detail.size and result.gap == gap
  claim every row in 0..lacks_detail.size { result.at(row) == header_at(given, lacks_detail, row) }
  claim never panics

  rows = lacks_detail.size
  repeated = repeated_headers(given, lacks_detail)
  headers = given + found
  worth = page_height.ceil_div(4)
  var awkwardness = List.filled(rows, 0)
  for header in headers {
    for row in first_cut_above(header, lacks_detail)..=header.top { awkwardness[row] = -worth }
  }

  // A header shouldn't be stranded at the foot of a page.
  for header in headers {
    for row in header.top + 1..last_cut_below(header, lacks_detail) + 1 { awkwardness[row] = worth }
  }

  HeaderMap { repeated, awkwardness, gap }
}

// The header that's repeated on a page that begins at this row.
pub spec fn HeaderMap.at(self, row: Int) -> Header? {
  if 0 <= row < @repeated.size { @repeated[row] } else { none }
}

pub spec fn rows_of(header: Header?) -> Int {
  if header is some(h) { h.bottom - h.top } else { 0 }
}

// The header that's repeated on the page after a cut.
pub fn HeaderMap.after(self, cut: Cut) -> Header? { @repeated[cut.top] }

// The most awkwardness that headers may give a row, if a cut is to move there just to fill its
// page. So it doesn't move to strand a header, or leave the place above one unless its page is
// blank.
pub fn HeaderMap.most_awkwardness(self, upper: Cut, cut: Cut) -> Int {
  opens_with_header = @awkwardness[upper.top..=cut.top].all(amount => amount < 0)
  if opens_with_header { 0 } else { @awkwardness[cut.top] }
}

// The header that a page repeats, for each row that it could begin at.
fn repeated_headers(given: [Header], lacks_detail: [Bool]) -> List<Header?> {
  proved require every header in given { header.top < header.bottom <= lacks_detail.size }
  claim result.size == lacks_detail.size
  claim every row, entry in result { entry == header_at(given, lacks_detail, row) }
  claim never panics

  var repeated = List<Header?>.filled(lacks_detail.size, none)
  for header in given {
    for row in header.bottom..min(header.until, lacks_detail.size) {
      if repeated[row] is not some(other) or other.top <= header.top { repeated[row] = header }
    }
  }

  for index, header in given {
    invariant every row, entry in repeated {
      entry
        == if given[..index].any(done => opens_with(done, lacks_detail, row)) {
          none
        } else {
          lowest_over(given, row)
        }
    }

    repeated[first_cut_above(header, lacks_detail)..=header.top].fill(none)
  }

  repeated
}

// The highest cut that has no detail between it and the header.
fn first_cut_above(header: Header, lacks_detail: [Bool]) -> Int {
  claim 0 <= result <= header.top
  claim every row in 0..=header.top { (row >= result) == opens_with(header, lacks_detail, row) }

  (lacks_detail[..header.top].find_last_where(lacks => not lacks) else -1) + 1
}

// The lowest cut that has no detail between the header and it.
fn last_cut_below(header: Header, lacks_detail: [Bool]) -> Int {
  gap = lacks_detail[header.bottom..].find(false) else return lacks_detail.size - 1
  header.bottom + gap
}
