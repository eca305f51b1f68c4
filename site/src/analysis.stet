import ./rules/odds { Odds }
import ./rules/tennis_match { Match }
import ./rules/weights { weigh }

// What's worked out from a match's record, kept up to date as that changes.
pub helper analysis_of(current: Match) {
  pub live timeline = current.card.timeline()

  // The odds are slow to work out, so they follow just these two values and not every point.
  live format = current.card.setup.format
  live strengths = current.strengths
  pub live odds = Odds(@format, @strengths)
  pub live points = weigh(@timeline.plays, @odds)
}
