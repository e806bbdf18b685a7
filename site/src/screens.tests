// The sizes of window that the page tests use, in pixels.
import test_tabs { BoundingBox, BrowserTab }

// The sideways and upright ones are phones, and the bars are the browser's own. The squarish ones
// are small windows that get the layout of a phone on its side.
pub table Screen   | width: Int | height: Int {
  desktop          | 1280       | 800
  squarish         | 640        | 480
  narrow_squarish  | 550        | 490
  wide_squarish    | 680        | 500
  sideways         | 844        | 390
  narrow_sideways  | 667        | 375
  wide_sideways    | 932        | 430
  short_sideways   | 740        | 360
  long_sideways    | 915        | 412
  tiny_sideways    | 568        | 320
  upright          | 390        | 844
  narrow_upright   | 360        | 740
  short_upright    | 375        | 667
  upright_one_bar  | 390        | 780
  upright_two_bars | 390        | 700
}

// The tiny phone is left out of this list, since it's too short for some of what the others
// promise.
pub const sideways_phones: List<Screen> = [
  :sideways, :narrow_sideways, :wide_sideways, :short_sideways, :long_sideways,
]

pub const upright_phones: List<Screen> = [:narrow_upright, :upright, :short_upright]
pub const phones = [Screen.tiny_sideways] + sideways_phones + upright_phones

pub fn Screen.box(self) -> BoundingBox {
  BoundingBox { x: 0.0, y: 0.0, width: F64(@width), height: F64(@height) }
}

pub fn resize(tab: BrowserTab, screen: Screen) { tab.resize(screen.width, screen.height) }
