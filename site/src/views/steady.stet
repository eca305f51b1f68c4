// Keeps an element where it is on the screen while what's above it changes height. A browser tries
// to do that by itself, but may pick a row above to hold still, which then moves in its own table.
import browser

// Where the element is, given where it was last kept. A page scrolls by whole pixels, so measuring
// afresh each time would let the fractions add up.
pub fn place_of(element: HTMLElement, kept_at: F64?) -> F64 {
  top = element.get_bounding_client_rect().top
  if kept_at is some(kept) and (top - kept).abs() < 1.0 { kept } else { top }
}

// Scrolls the element back to `top`. If the page ends too soon, it's given room above or below.
pub fn keep_at(element: HTMLElement, top: F64) {
  for room in ["--room-above", "--room-below"] { _ = element.style.remove_property(room) }
  window.scroll_by(0, drift(element, top))
  if drift(element, top) <= -1.0 {
    element.style.set_property("--room-above", "{-drift(element, top)}px")
  }

  // Room above can bring a scroll bar, and so make the text above longer.
  if drift(element, top) >= 1.0 {
    element.style.set_property("--room-below", "{F64(window.inner_height) - top}px")
    window.scroll_by(0, drift(element, top))
  }
}

fn drift(element: HTMLElement, top: F64) -> F64 { element.get_bounding_client_rect().top - top }
