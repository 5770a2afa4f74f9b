// A drag changes the forecast, and so the height of what's round the lanes. This keeps them still
// in the window, so that only the planner can bring another lane under the pointer.
import browser

// How far down the page the lanes are pinned, in pixels.
var pinned_at: F64? = none

// This is given to the page's top, to make up for whatever has come or gone above the lanes.
var margin = 0.0

// The first call pins the lanes where they are, so make it before the page changes. Each later one
// puts them back there.
pub fn pin_lanes() {
  root = document.document_element
  whole = root.get_bounding_client_rect()
  top = document.body.element("#scroller").get_bounding_client_rect().y - whole.y
  wanted = @pinned_at else top
  @pinned_at = wanted
  @margin += wanted - top
  document.body.style.set_property("margin-top", "{@margin}px")

  // The browser would scroll a page that got shorter, or to keep some other part of it still.
  root.style.set_property("min-height", "{whole.height}px")
  root.style.set_property("overflow-anchor", "none")
}

// The page can also change while the pointer is still, as when another tab brings up a notice.
task stay_pinned {
  run while @pinned_at is not none

  loop {
    _ = await Window.next_frame()
    pin_lanes()
  }
}

pub fn unpin_lanes() {
  if @pinned_at.take() is none { return }
  @margin = 0.0
  document.body.style.set_property("margin-top", "")
  for name in ["min-height", "overflow-anchor"] {
    document.document_element.style.set_property(name, "")
  }
}
