// A drag changes the forecast, and so the height of what's round the lanes. This keeps them still
// in the window, so that only the planner can bring another lane under the pointer.
import browser

// How far down the page the lanes are being held, in pixels.
var held_at: F64? = none

// This is given to the page's top, to make up for whatever has come or gone above the lanes.
var margin = 0.0

// Call this before the page changes, and again whenever it may have.
pub fn hold() {
  root = document.document_element
  whole = root.get_bounding_client_rect()
  top = document.body.element("#scroller").get_bounding_client_rect().y - whole.y
  wanted = @held_at else top
  @held_at = wanted
  @margin += wanted - top
  document.body.style.set_property("margin-top", "{@margin}px")

  // The browser would scroll a page that got shorter, or to keep some other part of it still.
  root.style.set_property("min-height", "{whole.height}px")
  root.style.set_property("overflow-anchor", "none")
}

pub fn release() {
  if @held_at.take() is none { return }
  @margin = 0.0
  document.body.style.set_property("margin-top", "")
  for name in ["min-height", "overflow-anchor"] {
    document.document_element.style.set_property(name, "")
  }
}
