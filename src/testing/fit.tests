// Whether something fits the screen. A test that measures is run in Chromium.
import test_tabs { BoundingBox, BrowserTab, css }

pub fn right_of(box: BoundingBox) -> F64 { box.x + box.width }

// The page doesn't scroll sideways, and each target is wholly between its sides.
pub fn expect_to_fit(tab: BrowserTab, targets: [Text] = []) {
  expect_boxes_to_fit(tab, targets.map(it => tab.bounding_box(it)))
}

pub fn expect_boxes_to_fit(tab: BrowserTab, boxes: [BoundingBox]) {
  expect not tab.overflows_horizontally(css("html"))
  page = tab.bounding_box(css("html"))
  for box in boxes { expect box.x >= 0.0 and right_of(box) <= page.width }
}

// On a phone, it fits and needs no scrolling either, so it's above the menu at the screen's foot.
pub fn expect_in_view(tab: BrowserTab, target: Str) {
  box = tab.bounding_box(target)
  expect_boxes_to_fit(tab, [box])
  expect box.y >= 0.0 and box.y + box.height <= tab.bounding_box(css("nav[aria-label=Main]")).y
}
