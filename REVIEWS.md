# Reviews

## 2027-01-08, at 135eb4e

One bug was found. Everything below was seen in Chromium, on the site that `stet build` makes.

### Bug: a name in Arabic or Hebrew letters turns the score beside it backward

**Input.** Start a best of three with Mia as the player and `نور` as the opponent. `נועה` does the same.
Give Mia 24 points, the opponent four and Mia two. Record that the opponent retired, and open the report.

**The right answer.** The screen reads "Mia beat NAME 6–0 0–1 ret." from left to right. README.md says
that a result has the winner's games first, and the form takes these names without a warning.

**What it did.** The report and the list of matches show "Mia beat 1–0 0–6 NAME ret." Each set's games
are swapped, the sets are in reverse order, and the name comes after them. The page's text is in the
right order, so this shows only in a picture or in the letters' positions. With the same names:

| Points | Should read | Reads on the screen |
|-|-|-|
| Mia wins 48 | Mia beat NAME 6–0 6–0 | Mia beat 0–6 0–6 NAME |
| Mia wins 12 | Mia v NAME, 3–0 so far | Mia v 0–3 ,NAME so far |
| The opponent wins 8 | Game NAME. 2–0 NAME | Game NAME 0–2 .NAME |

The scoreboard is right.

### For the owner to decide

README.md names each of these, so none is counted as a bug.

- **A player who retired can be shown as the winner.** Mia leads 6–0 0–1 and retires. Changing the
  format to "One set" gives "Mia beat Zoe 6–0". The preview says so. This is README.md's open question.
- **A point can be lost when two tabs score at the same instant.** At 30–0, one tab gave Mia a point
  as the other gave Zoe one. Both then showed 30–15, with no warning.
- **A removed point can't be brought back by Undo.** After Mia, Mia, Zoe, removing point 2 asks
  nothing. Undo then takes away Zoe's point as well, leaving 15–0.
- **The browser has the only copy of a match.** There's no export, and `navigator.storage.persisted()`
  is false, so the browser is free to clear the matches by itself.
- **Going back to an earlier release hides retired matches.** The page from before retirements says
  "That match isn't saved in this browser", and that some couldn't be read. The match came back with
  the present page.

README.md doesn't settle this one: a gap that's changed to the score just before it stays a gap, so the
report still says that part of the match wasn't seen. Adding the same gap afresh records nothing.

### What was tried, and held

- About 2,700 random steps in some 80 matches, in all eight named formats, against a scorer written
  for this review. The steps were points, faults, gaps, retirements, Undo, corrections, new formats,
  new first servers and reloads. They agreed on the scoreboard, the server, the result, the chance of
  winning, five rows of figures, the biggest points, when a preview appears and its two scoreboards.
- A tab that was frozen, or left and reached again by Back, while another tab scored. A killed
  browser. Saves that fail, which the page reports and then makes good.
- A server that takes 40 s to answer: the page opened in 3 s. An update from the release before
  retirements, followed by going offline.
- Double taps on buttons that open or apply a preview, at six phone sizes. The keys with Ctrl, with
  Caps Lock, in the menu and on a slider. Names with markup, and long names through five tiebreaks at 320 px.
- A match of 2,000 points, where one more point took 14 ms and the log opened in 0.3 s.

Not tried: a real phone, another browser, the voice and keeping the screen awake.

### What README.md called proved

In a scratch copy, all 121 claims were still proved after each of these slips, so README.md now calls
both jobs only tested:

- Telling a preview that no point ever ends a game, or judging each point as if its loser had won it.
- Keeping a set that ended 6–2 as 6–0, or giving a finished tiebreak's last point to its loser.
