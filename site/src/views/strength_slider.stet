// A browser's own slider jumps to a finger as it lands, before anyone knows whether the finger is
// there to scroll. This one waits until the finger has moved sideways, or lifted without scrolling.
import browser
import ../rules/odds { Strength }

// A finger that has moved this many pixels sideways, and less far up or down, is dragging.
const least_drag = 6.0

type Finger = lifted | landed(x: F64, y: F64) | dragging(from: Strength) | scrolling

pub view StrengthSlider(label: Str, strength: Strength, on.set: Strength) {
  var input: HTMLInputElement? = none
  var finger = Finger.lifted
  var under_finger: Strength? = none
  var stopped_a_glide = false

  fn land(event: TouchEvent) {
    if @finger != :lifted { return }
    touch = event.changed_touches[0]

    // A touch can't be canceled if the page is moving: under another finger, or gliding after one.
    is_joining_a_scroll = not event.cancelable and event.touches.size > 1
    @finger = if is_joining_a_scroll { :scrolling } else { :landed(touch.client_x, touch.client_y) }
    @stopped_a_glide = not event.cancelable
    @under_finger = none
  }

  fn slide(event: TouchEvent) {
    :landed(x, y) = @finger else return
    touch = event.target_touches[0]
    if (touch.client_x - x).abs() > max(least_drag, (touch.client_y - y).abs()) {
      @finger = :dragging(strength)
    }
  }

  // The browser has the last word on what's a scroll.
  fn give_way() {
    if @finger is :dragging(from) { on.set(from) }
    if @finger != :lifted { @finger = :scrolling }
  }

  fn lift(event: TouchEvent) {
    if not event.target_touches.is_empty() { return }
    is_tap = @finger is :landed(_, _) and not @stopped_a_glide
    @finger = :lifted
    if is_tap and @under_finger is some(tapped) { on.set(tapped) }
  }

  fn listen(slider: HTMLInputElement) {
    @input = slider
    slider.on_touchstart(event => land(event))
    slider.on_touchmove(event => slide(event), passive: true)
    slider.on_touchend(event => lift(event))
    slider.on_touchcancel(event => lift(event))
  }

  fn move_knob(to: Strength) {
    if @finger is :lifted | :dragging(_) { return on.set(to) }
    @under_finger = to
    if @input is some(slider) { slider.value = "{strength}" }
  }

  <input
    type="range"
    aria-label={label}
    min="20"
    max="90"
    value={strength}
    on.mount={listen(element)}
    on.input={move_knob(value)}
    on.pointercancel={give_way()}
  />
}
