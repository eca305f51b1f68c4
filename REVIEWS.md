# Reviews

## 2027-01-08, at 135eb4e

One bug was found. Everything below was seen in Chromium, on the site that `stet build` makes.

### Bug: a name in Arabic or Hebrew letters turns the score beside it backward

**Input.** Start a best of three with Mia as the player and `نور` as the opponent. `נועה` does the same.
Give Mia 24 points, the opponent four and Mia two. Record that the opponent retired, and open the report.

**The right answer.** The screen reads "Mia beat NAME 6–0 0–1 ret." from left to right. README.md says
that a result has the winner's games first, and the form takes these names without a warning.

**What it did.** The report and the list of matches show "Mia beat 1–0 0–6 NAME ret." Each set's games
are swapped, the sets are in reverse order, and the name comes after them. The page's text is in the
right order, so this shows only in a picture or in the letters' positions. With the same names:

| Points | Should read | Reads on the screen |
|-|-|-|
| Mia wins 48 | Mia beat NAME 6–0 6–0 | Mia beat 0–6 0–6 NAME |
| Mia wins 12 | Mia v NAME, 3–0 so far | Mia v 0–3 ,NAME so far |
| The opponent wins 8 | Game NAME. 2–0 NAME | Game NAME 0–2 .NAME |

The scoreboard is right.

### For the owner to decide

README.md names each of these, so none is counted as a bug.

- **A player who retired can be shown as the winner.** Mia leads 6–0 0–1 and retires. Changing the
  format to "One set" gives "Mia beat Zoe 6–0". The preview says so. This is README.md's open question.
- **A point can be lost when two tabs score at the same instant.** At 30–0, one tab gave Mia a point
  as the other gave Zoe one. Both then showed 30–15, with no warning.
- **A removed point can't be brought back by Undo.** After Mia, Mia, Zoe, removing point 2 asks
  nothing. Undo then takes away Zoe's point as well, leaving 15–0.
- **The browser has the only copy of a match.** There's no export, and `navigator.storage.persisted()`
  is false, so the browser is free to clear the matches by itself.
- **Going back to an earlier release hides retired matches.** The page from before retirements says
  "That match isn't saved in this browser", and that some couldn't be read. The match came back with
  the present page.

README.md doesn't settle this one: a gap that's changed to the score just before it stays a gap, so the
report still says that part of the match wasn't seen. Adding the same gap afresh records nothing.

### What was tried, and held

- About 2,700 random steps in some 80 matches, in all eight named formats, against a scorer written
  for this review. The steps were points, faults, gaps, retirements, Undo, corrections, new formats,
  new first servers and reloads. They agreed on the scoreboard, the server, the result, the chance of
  winning, five rows of figures, the biggest points, when a preview appears and its two scoreboards.
- A tab that was frozen, or left and reached again by Back, while another tab scored. A killed
  browser. Saves that fail, which the page reports and then makes good.
- A server that takes 40 s to answer: the page opened in 3 s. An update from the release before
  retirements, followed by going offline.
- Double taps on buttons that open or apply a preview, at six phone sizes. The keys with Ctrl, with
  Caps Lock, in the menu and on a slider. Names with markup, and long names through five tiebreaks at 320 px.
- A match of 2,000 points, where one more point took 14 ms and the log opened in 0.3 s.

Not tried: a real phone, another browser, the voice and keeping the screen awake.

### What README.md called proved

In a scratch copy, all 121 claims were still proved after each of these slips, so README.md now calls
both jobs only tested:

- Telling a preview that no point ever ends a game, or judging each point as if its loser had won it.
- Keeping a set that ended 6–2 as 6–0, or giving a finished tiebreak's last point to its loser.

## 2027-01-08, at f84a8ff

This review looked where the one above didn't. It found three bugs, none of which touches the score.
The code hasn't changed since, so the bug above is still open. Everything below was seen in Chromium,
on the site that `stet build` makes. Touch was emulated, at 390 × 844.

### Bug: scrolling past a slider changes a serve strength

**Input.** Start a best of three, with Mia serving. Give Mia four points and Zoe one, and scroll to the
foot of the page. Put a finger on the right end of Mia's slider, away from its knob, and swipe straight
down to scroll back.

**The right answer.** The page scrolls and the match is unchanged, since nobody chose a new strength.

**What it did.** The page scrolled, and Mia's strength went from 55% to 85%. Her chance of winning went
from 53% to >99%. On the report the sliders lie between two panels, so a reader has to scroll past them.
A swipe up from the same spot there rewrote the sample's story: "came back from a chance of 6%" became
31%, and three of the five turning points were replaced. The new strength outlasts a reload, and nothing
shows what it was before. A bare slider in Chromium also jumps to such a touch.

### Bug: the report's sliders run away while they're dragged

**Input.** Open the sample's report, and scroll until Mia's slider is in the middle of the screen. Drag
its knob slowly from 55% to 40%.

**The right answer.** The slider stays under the finger, so that its figure can be read as it's set.

**What it did.** It jumped down the screen four times, from 410 px to 608, 662, 734 and 842. From 43% on
it was out of sight, while the drag went on changing it. With a mouse at 1200 × 800 it went from 665 px
to 824, which is off the screen too. It stays put if it's at the very top of the screen.

### Bug: a turning point is listed twice after a tiebreak's score is set back

**Input.** In "One tiebreak to 10", with Mia serving, give points to Mia and Zoe in turn until Mia leads
4–3. Set the score to 3–2. Give Zoe a point and Mia a point, and open the report.

**The right answer.** There are two turning points, one from before the change of ends at 3–3 and one
from after it. README.md allows at most one from "each spell at one end in a tiebreak", and lets the
points of the game in play go down.

**What it did.** It listed four, two from each spell. The second and the fourth read alike: "50% → 62%.
Mia took a mini-break. Match tiebreak, Zoe serving at 3–3".

### For the owner to decide

- **"Set the score" carries a game's points into the next set.** At 5–0, 40–0, a parent who missed the
  last point taps 6 and Save, and gets 6–0, 0–0, 40–0. The form does show the 40 as still chosen.
- **A match tiebreak that ended unseen can't be given its points.** The form asks only who won, so a
  10–8 is reported as "1–0", as in "Mia beat Zoe 6–4 0–6 1–0".

### What was tried, and held

- One whole match in each of the 96 formats that "Adjust the rules" offers, against a scorer written for
  this review. That was 12,221 points, with random faults, notes and serve strengths. They agreed on the
  server, each change of ends, who's at which end in the picture, the seven figures that need notes, the
  turning points and the comeback. Three percentages differed only in how an exact half is rounded.
- The words sent to the voice through a Fast4 set, Undo, a gap and a retirement. The request to keep the
  screen awake, which is held only while an unfinished match is being scored.
- Double taps, at five phone sizes, on Start, Save, "Set the score", "A player retired", a match point
  and points in the log. Forty quick taps all counted. The scoring keys do nothing in the names form.
- The sentences of four previews. Pointing at the chart's bars. Changing a name and the first server
  with the report open.
- Serving the page over plain HTTP, odd addresses, the date in two far time zones, and Back while
  "Delete this match?" is open.
- With the processor slowed four times, a list of 96 matches opened in 1.4 s.

Not tried: a real phone, another browser, a screen reader, and how the voice sounds.
