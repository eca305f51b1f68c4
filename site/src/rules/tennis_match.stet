import json { Json }
import ./odds { Strength }
import ./scorecard { Scorecard }
import ./side { Names, Pair }

// Juniors and club players gain only a little by serving.
const usual_strength = 55

// All that's saved about a match.
pub data Match {
  names: Names,
  started: Moment,
  card: Scorecard,
  strengths: Pair<Strength> = Pair { player: usual_strength, opponent: usual_strength },
  // The court is drawn with the player beginning on the left, unless this is true.
  is_court_flipped: Bool = false,
}

pub Match is Json { is_saved = true }
