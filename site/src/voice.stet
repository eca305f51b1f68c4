// Speech is behind a port, so that a test can hear it.
import browser
import storage

pub port Voice {
  say(words: Str)
}

pub data BrowserVoice {}

pub BrowserVoice is Voice {
  fn say(self, words: Str) {
    if not window.supports("speechSynthesis") { return }

    // A new call replaces one that's still being spoken.
    window.speech_synthesis.cancel()
    utterance = SpeechSynthesisUtterance(words)
    utterance.lang = "en"
    window.speech_synthesis.speak(utterance)
  }
}

live choice = storage.slot("calls aloud", false)
pub live is_on = @choice.value

pub fn toggle() { @choice.set(not @is_on) }
