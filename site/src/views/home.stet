import ../matches
import ../rules/scorecard { Scorecard }
import ../rules/tennis_match { Match }
import ./setup_form { Choices, SetupForm }

fn start(choices: Choices) {
  matches.add_and_open(Match {
    names: choices.names,
    started: Clock.now(),
    card: Scorecard(choices.setup),
  })
}

pub view Home() {
  <title>"Tennis Point by Point"</title>
  <main class="home">
    <header class="hero night">
      <h1>"Tennis, " <em>"point by point"</em></h1>
      <p>
        "Tap who won each point. This page calls the score, the server and the changes of ends, "
        "and afterward shows you where the match turned."
      </p>
    </header>
    <section class="panel">
      <h2>"New match"</h2>
      if not matches.open_id.is_empty() {
        <p class="alert warning">"That match isn’t saved in this browser."</p>
      }
      <SetupForm initial={Choices {}} on.choose={start(value)}>
        <button class="primary start">"Start scoring"</button>
      </SetupForm>
    </section>
  </main>
}
