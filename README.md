# Tennis Point by Point

This page is for a parent beside a tennis court. You tap who won each point, and it calls the score,
the server and the changes of ends. Afterward it picks out the points on which the match turned. It
has no server, and saves matches in the browser.

## Score a match

Run `stet run --watch` in this folder, and open the address that it prints. Type Mia as your player
and Zoe as the opponent, and choose the format "One tiebreak to 10". Then try this short match.

| You tap | The page says |
|-|-|
| Start scoring | "Ready? Play", "Tiebreak to 10" and "Mia to serve" |
| Mia's button | "1–0 Mia" and "Zoe to serve" |
| Fault, and then Double fault | "2–0 Mia" |
| Zoe's button, four times | "4–2 Zoe" and "Change ends" |
| Mia's button, eight times | "Game, set and match, Mia" |
| See where it turned | "Mia beat Zoe [10–4]" and "Mia came back from a chance of 29%." |

You're now in the report, where the first turning point is "Zoe took a mini-break", with "50% → 62%".
To see a longer report, tap "Explore this sample match" on the home page. A match has three tabs:

- **Score** has the buttons, and can call the score aloud. After a point you can note an ace, a winner
  or an error. The keys 1 and 2 give a point, F notes a fault, and U undoes.
- **Points** has the log. Tap a point to change it, remove it, or add a missed point or a gap before
  it. Tap a gap to change or remove it.
- **Report** has the chance of winning after every point, the turning points, how your player fared
  on the biggest points, the break chances and the serving figures.

The ⋯ menu changes the names, the first server or the format, and records a retirement.

## The rules

### Scoring

The same points and format always give the same score and server, including through tiebreaks. No
score is stored but a gap's. The page scores singles, with no walkovers, defaults or penalties.

- A match begins at love all, with the chosen server, and goes to whoever first has the format's one,
  two or three sets. Each point adds one point, game or set for its winner, until the match is won.
- An ordinary game takes four points and a lead of two, or of one under no-ad. A set takes the
  format's four, six or eight games and a lead of two, or a tiebreak.
- Every set has a tiebreak at 4–4, 6–6 or 8–8, or at 3–3 in Fast4, unless one replaces the final set.
  It goes to 7, or in Fast4 to 5, unless the format gives the final set's a target of its own. All
  but the one to 5 need a lead of two.
- The serve changes when an ordinary game ends, and never during one. In a tiebreak it changes after
  each odd point, or in the one to 5 after the second, fourth and sixth. Whoever served first in a
  tiebreak receives first in the next set.
- The ends change after each odd game of a set, and after a tiebreak, but not once the match is won.
  Within a tiebreak they change every six points, or in the one to 5 after the fourth alone.
- The log gives an ordinary game's points with the server's first, and a tiebreak's with your
  player's first.

### Faults and notes

- A first fault changes no score, and a second gives one point to the receiver. No fault carries over
  to the next point, and a finished match takes none.
- A standing fault belongs to the point that's being played. So a correction leaves it in place, even
  one that changes who's serving, but one that ends the match drops it for good.
- A new score or a retirement clears a standing fault, but a gap added before an earlier point doesn't.
- Undo takes back a standing fault first. Otherwise it takes back the last point, gap or retirement,
  and brings back the fault that stood before it. Removing a retirement brings that fault back too,
  but removing a gap doesn't.
- If a correction hands an ace to the receiver, or a double fault's point to the server, the note is
  struck out and isn't counted. A first fault before it still counts.

### Corrections

A correction changes, removes or inserts a point, a gap or a retirement, and loses or alters no other.
Undoing one of those is a correction too, and so is a new format or first server.

- A correction is previewed if it does any of these things, and otherwise applies at once:
  - It changes where a game, a set or the match ends, or who wins it. Undoing a game's last point does.
  - It adds, changes or removes a gap or a retirement.
  - It makes a gap or a retirement struck out or left over, or makes one count again.
- A preview changes nothing until you apply it, and then gives exactly what it showed. On a narrow
  screen Apply is on the left, so that one tap too many on Undo can't press it.
- Removing a point asks nothing unless it needs a preview, and Undo can't bring that point back.
- A new first server keeps every point and score, but swaps who served, and so swaps holds and breaks.
  The form warns of this. The figures and chances follow, and changing back restores them all.
- New names are saved at once, even if you decline the format and first server that came with them.

### Leftovers

- If a corrected match ends sooner, the points, gaps and retirement after its end are *left over*, and
  are kept for review. They're in no figure, and count again if a correction reopens the match.
- Undo is off while there are leftovers. You can remove one in the log, or discard them all after a
  yes. A leftover gap can't be changed, since no score fits after the match.

### Gaps

If you've missed some of an unfinished match, "Set the score" takes each set's games and the points of
the game in play, or a final score. Saving records a *gap*, which is unseen play that ends at that
score, and needs no preview. The log puts it in the game where it began.

- A score *fits* if the format allows it and it takes back no finished game or set. The points of the
  game in play may go down. Any other score is refused with a reason.
- An unchanged score records nothing. But a gap that's changed to skip nothing stays a gap, and still
  counts, until it's removed.
- Until you change a point in the form, it keeps its opening points only with its opening games, and
  any other games begin at 0–0. This covers a tiebreak's points, and a gap before an earlier point.
  The form for an existing gap always keeps its points.
- The form shows who serves. Until a point or a gap is recorded, choosing the other player there sets
  the first server, which Undo doesn't take back.
- After a gap that counts, the score, the server and the calls to change ends go on as if play had
  been tapped in, whatever came before. Only the number of deuces and a finished tiebreak's points
  can differ.
- A match tiebreak that ended unseen can't be given its points, and reads 1–0. After any tiebreak
  that ended unseen, the court picture guesses the ends, and may need flipping.
- A gap that a correction leaves unfit is struck out until it fits again, and can still be changed.
- A gap keeps its score as it was stated, and a new format reads the games afresh. So 4–1 can become a
  finished short set, and 1–0 a match tiebreak that was won. But 30–15 never becomes a tiebreak's 2–1,
  and that gap is struck out.
- No point is invented. Only recorded points are numbered, counted or ranked, each at its true score,
  and a game is a hold or a break only if its last point was recorded. The report says that play
  wasn't seen only if a gap counts.

### Retirements

In an unfinished match, "A player retired" asks which one. The other player wins, whoever was ahead.

- The scoreboard stays where play stopped, with nobody serving, and the winner's chance is 100%. No
  point, fault, new score or second retirement is taken, but you can still correct what's recorded.
- A retirement gives nobody a point, a game or a set. The report's figures, chart, biggest points and
  turning points stay as they were, and it tells of no comeback.
- The result reads like "Mia beat Zoe 6–4 2–3 ret.", with the winner's games first. An unfinished match
  tiebreak reads like [5–3], and no other unfinished game's points are printed. A set with no games or
  points is left out, unless it's the first, which reads 0–0, or [0–0] if it's a match tiebreak.
- The log puts a retirement last in the top game, where play stopped. Undoing or removing it leaves
  the match exactly as it was. To change who retired, take it back and record it again.
- If a correction finishes the match before its retirement, the result on court stands, even if the
  player who retired is then the winner.

### The report

The chances assume that each server wins a fixed share of points, which two sliders set. A point's
*stake* is the difference between the chance of the match after winning it and after losing it.

- The *biggest points* are the ten with most at stake, or a fifth of the points, rounded up, if that's
  fewer. They come biggest first, and none is listed twice. Stakes that differ by less than a
  billionth of the match's largest may rank as equal.
- The *turning points* are the five, at most, that moved the chance furthest toward their winners, in
  the order played. Each game offers just one, as does each spell at one end in a tiebreak. A point's
  spell goes by its score, whatever gaps lie between. Of two equal points, the earlier is listed.
- A *break chance* is a point on which the receiver could have won an ordinary game, so a tiebreak has
  none. First-serve figures appear only once a fault has been noted.
- A winner "came back" if their chance fell below one in three. An underdog's has to fall below two
  thirds of what they began with. Only the chances before and after recorded points count.

### The screen

- Scrolling never changes a match, wherever the swipe begins, and nor does a touch that stops the page
  gliding. A slider is set by a sideways drag, a tap, the mouse or the arrow keys. It stays where it is
  while it's set, and the page above it moves instead.
- A score reads the same way round whatever the names. A name with right-to-left letters is shown and
  copied between two invisible Unicode marks. It's saved as typed, and a Latin name gets no marks.

### Saved matches

- After one visit, the page opens with no network.
- The browser has the only copy of a match, and there's no export. Matches go if the browser's data
  is cleared, which the browser is free to do by itself.
- Deleting a match asks first. "Explore this sample match" opens the original sample, so it asks first
  too if the sample has been changed.
- Two tabs may score one match. A preview or a form is refused whole if the other tab has changed the
  record since it opened, and the form of names also if the names have changed. If both tabs save at
  the same instant, the later wins, so a point can be lost with no warning.
- Matches that earlier versions saved open as they were. A version from before retirements can't read
  a match that has one, and says so. One from before gaps can't read any that this one has saved.

## What's proved, and what's only tested

The proofs are about the rules in site/src/rules. That the page calls those rules, and draws and saves
their answers, is only tested, as is any rule that the middle column doesn't name.

| Subject | Proved | Only tested |
|-|-|-|
| Score | The same winners, gaps, retirement, format and first server give the same score and server. | The calls, the log and the court picture |
| Tennis | One point changes the score, serve and ends as the rules say, and gives no impossible score. | That each recorded point goes through those rules, and a finished set's kept score |
| Formats | Each named format takes the right number of sets. | What else the form's labels mean |
| Faults | Faults score as the rules say, and are kept, cleared and brought back as they say. | That Undo takes a standing fault first, and struck-out notes |
| Corrections | One loses nothing but its own entry. Only a correction or a discard alters what's recorded. | That the page never replaces a whole record |
| Previews | One comes just when the rules say, trusting the code for the two jobs on the right. | Finding what ends a game, set or match, and spotting a correction of a gap or retirement |
| Applying | Nothing changes until a preview is applied, and then just as previewed, or not at all if the record has changed. | That the page shows it, with its picture and sentences |
| First server | Changing just that applies at once, keeps every score and swaps every server. | The warning, and the words "held" and "broke" |
| Leftovers | Just what follows the end of the match is left over. | That they're in no figure |
| Deleting | Discarding leftovers, deleting a match and resetting the sample need a yes. | That they remove just what was asked about |
| Gaps | A gap counts just if it fits, trusting the code's count of sets. | That count, and the reasons for a refusal |
| After a gap | The score, the serve and the calls to change ends go on as if tapped in, and no point is invented. | That the report uses only recorded points |
| Score form | For a new gap, changing just the games gives points of 0–0. | The rest of the form |
| Retirements | The other player wins, no point or score changes, play stops, and taking it back restores the record. | That the report stays the same, the 100% and the printed result |
| Report | The break chances are right, and so are the biggest and turning points, given each point's stake and change of chance. | Working those out, the chart, the comeback and the other figures |
| The rest | Nothing more is proved. | Scrolling, sliders, names, two tabs, older saves and opening offline |

No proof covers a step that stops with an error, and the one about a yes rests on Stet's experimental
model of pages. That a correction names something that's in the record is checked on every call.

The page is written in Stet, whose pages are experimental, and has been tried only in Chromium, with
emulated touch. The touch that stops a glide has no test, and was tried once by hand. Nobody has tried
a real phone, a screen reader, the real voice or keeping the screen awake. No test tries names in the
title bar or pasted into another app, a slow network, or an update to a new release.

## The code

    stet test       # runs the tests, and with --scripts those in test/
    stet prove      # proves the claims
    stet release    # writes the site to site/dist

In site/src, rules/ has the rules, with no vars or views. matches.stet has what's saved, edits.stet
has what the dialogs save, views/ has the screens, and page_tests/ drives them. Some tests need
Chromium, and the scripts need Python 3 too. saved/ records the layout of a saved match, and proofs/
keeps the proofs that were slow to find.

A claim about one function or type is written on it. A law that stands by itself is in a file whose
name ends in laws.stet. Both take their terms of tennis from rulebook.stet, which has its own numbers
and calls none of the scorer's logic, so a new format has to be written there too.

The page uses Stet's look, icons, dialogs, tabs, menus, toasts, tooltips, shortcuts and data table. It
leaves these parts:

- extra/data_table doesn't suit the scoreboard, which has no headers, or the log, whose buttons wrap.
- extra/diff_view compares text, but a preview compares where games end.
- widgets/range_slider has two thumbs, but a serve strength has one.
- extra/undo restores whole copies, which would go around the preview and be lost at a reload.
