// What mustn't be covered in the picture. These need a real layout, so they run in Chromium.
import test_tabs { BrowserTab, css, open_tab }
import ./helpers { aim, layers, toss }

with test_tabs

// Animations run by the real clock, so they're turned off.
fn open_still_tab() -> BrowserTab {
  tab = open_tab("/")
  tab.set_reduced_motion(true)
  tab
}

// In an SVG, only what comes after her can be drawn over her.
fn is_face_in_view(tab: BrowserTab) -> Bool {
  face = tab.bounding_box(css(".doll .face"))
  later = tab.bounding_boxes(css(".doll ~ g :is(path, rect, circle, ellipse, line, text)"))
  not later.any(box => box.overlaps(face))
}

test "the baby's face shows among four nested shells, and so does the next size's" {
  set_time_limit(2m)
  tab = open_still_tab()
  for _ in 0..4 { toss(tab, 0, 100) }
  expect layers(tab) == "1" and tab.count(css(".shell")) == 4 and is_face_in_view(tab)
  toss(tab, 0, 30)
  expect layers(tab) == "2" and is_face_in_view(tab)
}
