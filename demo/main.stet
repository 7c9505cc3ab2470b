// Splits a small picture and prints its pages. Each character stands for a pixel, whose brightness
// is the character's code, so that the pages can be read.
import pagecut { Header, Options, PageHeight, Picture, Rect }

const width = 32

const newsletter = """
  ======== HARBOR NEWS ========

  The_ferry_runs_again_from_May,
  twice_a_day_in_each_direction.

  TIDES_________    MARKET______
  High_at_06:10,    Fish_is_sold
  low_at_12:25,_    on_the_quay_
  high_at_18:40.    on_Fridays,_
                    from_seven._
  WEATHER_______    Come_early._
  Fog_at_first,_
  then_sunshine.    LOST________
  Wind_from_the_    One_red_oar.
  west,_force_3.    Ask_for_Ann.

  +----------------------------+
  |             /|             |
  |            / |             |
  |           /  |             |
  |          /   |             |
  |         /    |             |
  |        /     |             |
  |       /______|             |
  |      ________|_____        |
  |      (____________)        |
  | ~~~~~~~~~~~~~~~~~~~~~~~~~~ |
  +----------------------------+

  Cut_out_this_coupon

  for_one_free_crossing.
  """

fn main() {
  lines = newsletter.lines()
  picture = Picture(width, lines.size, lines.flat_map(line => copy line.pad_end(width).bytes))
  options = Options {
    headers: [Header { top: 0, bottom: 2 }],
    protected: [Rect { x: 0, y: 29, width: 22, height: 3 }],  // This is the coupon.
    // The defaults are meant for pages of real pixels.
    tolerance: 0,
    overlap: 1,
    min_gutter: 1,
  }

  for index, page in pagecut.split(picture, [PageHeight { max: 11 }], options) {
    Console.print(
      "Page {index + 1}{if page.starts_in_ink { ", after a cut through ink" } else { "" }}"
    )
    drawn = pagecut.render(picture, page, ' ')
    for y in 0..drawn.height { Console.print("  : {drawn.row(y).utf8_lossy()} :") }
  }
}
