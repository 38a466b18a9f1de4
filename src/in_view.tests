// Where something is in a window. A scene that calls these runs in Chromium, which has layout.
import test_tabs { BoundingBox, BrowserTab, css }

// Two things that touch may overlap by this many pixels, from rounding.
const rounding = 0.5

pub fn is_inside(inner: BoundingBox, outer: BoundingBox) -> Bool {
  outer.x <= inner.x <= outer.x + outer.width - inner.width
    and outer.y <= inner.y <= outer.y + outer.height - inner.height
}

pub fn is_in_window(box: BoundingBox, width: Int, height: Int) -> Bool {
  is_inside(box, BoundingBox { x: 0.0, y: 0.0, width: F64(width), height: F64(height) })
}

// Whether all of something is in the window, below the header and above any bar at its foot.
pub fn is_between_bars(tab: BrowserTab, target: Str, width: Int, height: Int) -> Bool {
  header = tab.bounding_box(css(".shell > header"))
  bars = tab.bounding_boxes(css(".shell > header, .shell > header nav, .slip-bar"))
  foot = bars.map(bar => bar.y).first_where(y => y > F64(height) / 2.0) else F64(height)
  (top, bottom) = (max(header.y + header.height, 0.0) - rounding, foot + rounding)
  between = BoundingBox { x: 0.0, y: top, width: F64(width), height: bottom - top }
  is_inside(tab.bounding_box(target), between)
}

pub fn is_above(tab: BrowserTab, upper: Str, lower: Str) -> Bool {
  box = tab.bounding_box(upper)
  box.y + box.height <= tab.bounding_box(lower).y + rounding
}
