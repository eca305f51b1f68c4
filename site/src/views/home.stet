import ../analysis { analysis_of }
import ../matches
import ../rules/sample { sample_match }
import ../rules/scorecard { Scorecard }
import ../rules/story
import ../rules/tennis_match { Match }
import ../rules/weights { turning_points }
import ./chart { Chart }
import ./match_list { MatchList }
import ./setup_form { Choices, SetupForm }

fn start(choices: Choices) {
  matches.add_and_open(Match {
    names: choices.names,
    started: Clock.now(),
    card: Scorecard(choices.setup),
  })
}

pub view Home() {
  <title>"Tennis Point by Point"</title>
  <main class="home">
    <header class="hero night">
      <h1>"Tennis, " <em>"point by point"</em></h1>
      <p>
        "Tap who won each point. This page calls the score, the server and the changes of ends, "
        "and afterward shows you where the match turned."
      </p>
      <Sample/>
    </header>
    <section class="panel">
      <h2>"New match"</h2>
      if not matches.open_id.is_empty() {
        <p class="alert warning">"That match isn’t saved in this browser."</p>
      }
      <SetupForm initial={Choices {}} on.choose={start(value)}>
        <button class="primary start">"Start scoring"</button>
      </SetupForm>
      <p class="hint">"Matches are saved in this browser, and aren’t sent anywhere."</p>
      if matches.has_unreadable {
        <p class="alert warning">
          "Some of the matches that are saved in this browser couldn’t be read."
        </p>
      }
    </section>
    if not matches.all.is_empty() { <MatchList/> }
  </main>
}

view Sample() {
  var sample = sample_match(Clock.now())
  live analysis = analysis_of(@sample)

  (timeline, odds, points) = (@analysis.timeline, @analysis.odds, @analysis.points)

  <div class="sample">
    <p>
      <b>"{story.headline(timeline.standing, @sample.names)}. "</b>
      {story.comeback(timeline, points, odds, @sample.names) else ""}
    </p>
    <Chart points={points} gaps={[]} numbered={turning_points(points)} names={@sample.names}/>
    <button on.click={matches.open_sample()}>"Explore this sample match"</button>
  </div>
}
