// Keeps a phone awake between points, so that the scorer doesn't have to unlock it for each one.
import browser
import ./matches

var held: WakeLockSentinel? = none

live is_scoring =
  matches.open_tab == :score and matches.all.get(matches.open_id)?.card.is_decided() == false

task keep_awake {
  restart on @is_scoring

  if not window.supports("WakeLock") { return }
  if @held.take() is some(lock) {
    await lock.release() catch _ {}
  }

  // The browser drops the lock whenever the page is hidden, and may refuse it to save the battery.
  while @is_scoring {
    if Window.is_visible() {
      @held = some(await window.navigator.wake_lock.request()) catch _ { none }
    }

    await Window.wait_for(["visibilitychange"])
  }
}
