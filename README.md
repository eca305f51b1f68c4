# Tennis Point by Point

A two-button tennis scorer that knows serve, ends and tiebreaks, and afterward picks out the points
on which the match turned. It's a web page with no server, and matches are saved in the browser.
It's written in Stet, whose pages are experimental, and has been tried only in Chromium.

    stet run --watch    # serves it, and prints its address
    stet test           # checks the code and runs its tests, and with --scripts those in test/
    stet prove          # proves its claims
    stet release        # writes the site to site/dist

## Using it

Name the players, and choose the first server and a format. Or open the sample match.

- **Score.** Tap who won each point. If you like, tap Fault before it, and Ace, Winner or Error after
  it. The page calls the score, the server and the changes of ends, aloud if you ask. The keys are
  1, 2, F and U. If you've missed some play, tap "Set the score".
- **Points.** Tap any point to change it, remove it, or add a missed point or a gap before it. Tap a
  gap to change or remove it. The ⋯ menu changes the names, the first server or the format, and
  records a retirement.
- **Report.** See the chance of winning after every point, the turning points, how your player fared
  on the biggest points, the break chances and the serving figures.

The chances assume that each server wins a fixed share of points, which two sliders set. A point's
*stake* is the gap between the chance of the match after winning it and after losing it. The *biggest
points* are the ten with most at stake, or a fifth of a short match. The *turning points* are the five
that moved the chance furthest, with at most one from each game, or each spell at one end in a tiebreak.
A point's spell goes by the score at which it was played, whatever gaps lie between. Of two points that
moved the chance equally, the earlier is listed.

A slider is set by a sideways drag, a tap, the mouse or the arrow keys. A swipe that scrolls changes
nothing, wherever it begins, and nor does a touch that stops the page gliding. A slider stays where it
is on the screen while it's set, and the page above it moves instead.

## Gaps

While a match is unfinished, "Set the score" takes each set's games and the points of the game in
play, or a final score. Saving records a *gap*, which is unseen play that ends at that score.

- A score *fits* if the format allows it and it takes back no finished game or set. The points of the
  game in play may go down. Any other is refused with a reason, and an unchanged one records nothing.
- Until you change a point in the form, the points are 0–0 whenever the games differ from those it
  opened with, and otherwise are those it opened with. Once you've changed a point, changing the games no
  longer resets the points. This covers a tiebreak's points, and adding a gap before an earlier point.
  Changing an existing gap keeps its points.
- The form shows who serves. Until a point or a gap is recorded, choosing the other player there sets
  the first server.
- Saving needs no preview, and clears a standing fault. Changing, removing, adding or undoing a gap is
  always previewed, and undoing one brings back its fault.
- A gap that a correction leaves unfit is struck out, and counts again once it fits. Both are
  previewed. One that comes after the end of the match is left over, like a point.
- After a gap that counts, the score, the server and the calls to change ends go on just as if play
  had been tapped in up to its score, whatever is recorded before it.
- No point is invented. Only recorded points are numbered, counted or ranked, each at its true score,
  and a game is a hold or a break only if its last point was recorded.
- No correction loses any point or gap but its own.

## Retirements

While a match is unfinished, "A player retired" in the ⋯ menu asks which one. The other player wins,
whoever was ahead.

- The scoreboard stays where play stopped, with nobody serving, and the winner's chance is 100%. No
  more points or faults can be scored, and the score can't be set.
- The result reads like "Mia beat Zoe 6–4 2–3 ret.", with the winner's games first. An unfinished match
  tiebreak reads like [5–3], and no other unfinished game's points are printed. A set with no games or
  points is left out, unless it's the first.
- A retirement gives nobody a point, a game or a set, and changes no figure. The report's chart,
  biggest points and turning points stay as they were, and it tells of no comeback.
- Undo takes it back, and so does removing it in the log. Either is previewed, and leaves the match
  exactly as it was, with any fault that was standing.
- Points, gaps, names and the format can still be corrected afterward.

## The rules that it keeps

Nearly all the proofs are about the rules in site/src/rules. That the page calls those rules, and draws
and saves their answers, is only tested. No proof covers a step that stops with an error. That a
correction names a point or gap which exists is checked on every call.

**The same points and format always give the same score and server, including through tiebreaks.** No
score is stored but a gap's. It's proved that the score and the server depend only on the format, the
first server, who won each point, where each gap ends and any retirement. These rules of tennis are
proved for every format, one point at a time:

- A match begins at love all, with the chosen server. Each point adds one point, game or set for its
  winner, and none changes the score of a finished match.
- An ordinary game takes four points and a lead of two, or of one under no-ad. A set takes the
  format's four, six or eight games and a lead of two, or a tiebreak.
- A tiebreak begins just at 4–4, 6–6 or 8–8 in those sets, at 3–3 in Fast4, or in place of the final
  set if the format says so. It goes to 7, or in Fast4 to 5, unless the format gives the final set's
  a target of its own. All but the one to 5 need a lead of two.
- The match goes to whoever first has the format's one, two or three sets.
- The serve changes when an ordinary game ends, and never during one.
- In a tiebreak the serve changes after each odd point, or in Fast4's after the second, fourth and
  sixth. Whoever served first in it receives first in the next set.
- The ends change just after each odd game of a set, after a tiebreak, and every six points within
  one, or in Fast4's after the fourth alone. They don't change once the match is won.
- Nobody plays on in a game or a set that they've won, no set runs past its tiebreak, and no match
  has two winners.

It's also proved how many sets each named format takes. These are only tested:

- The score that's kept for a finished set, such as the 6–2 or 7–6(5) in a result.
- That the recorded points are each put through these rules. Generated matches are compared with a
  second scorer.
- The rest of what the form's labels mean.

**After a gap that counts, the match goes on as if it had been tapped in.** It's proved that, whatever
is recorded before it, a gap gives the same score, server and change of ends as any other way of
reaching its score, and that each later point keeps them the same. Only the number of deuces and a
finished tiebreak's points can differ. These are proved too:

- A gap counts just if the match is unfinished, the format allows its score, and it takes back no
  finished game or set. It never leads to a score at which someone plays on in what they've won.
- Setting a score that fits adds one gap and clears the fault. An unchanged score, or one that doesn't
  fit, changes nothing. Undoing a new gap is previewed, and puts back the record with its fault.
- No point is invented. The points that are played are just the recorded ones up to the end of the
  match, numbered in order, each at the score that the points and gaps before it give.
- While no point has been changed in the form, games other than those it opened with have points of 0–0.
  That leaves out the form for an existing gap.

That the form states the score that was tapped, and that the report uses only recorded points, is only
tested. So are the rest of the form's rule for points, the reasons for a refusal, the calls, the log, the
chart and the court picture. The proof of which scores fit trusts the code's own count of sets, so that's
also tested by tapping the score in.

**A retirement decides the match, and gives nobody a point, a game or a set.** That's proved, and so
are these:

- The other player wins, if the match was unfinished. Nobody wins but by the score or by the other's
  recorded retirement, and a retirement never counts in a match that was won on the court.
- The points that were played stay the same, each with its number and its score. That the figures,
  the chart and the biggest and turning points then stay the same is only tested.
- No point, fault, new score or second retirement is taken after it.
- Recording one and then undoing or removing it is previewed, and puts back the record exactly as it
  was, with its fault.

The menu, the call, the 100%, the scoreboard, the printed result, the log and that no comeback is told
are only tested.

**A first fault changes no score, and a second gives just one point, to the receiver.** That's proved,
and so are these:

- No fault carries over to the next point, and a finished match takes none.
- Undoing a point puts back the record as it was just before, with any first fault still standing.
  Taking back a fault changes no point. That Undo takes back a standing fault first is only tested.
- Apart from Undo and removing a retirement, a correction leaves a standing fault in place, even if it
  changes who's serving. But one that ends the match drops the fault, and reopening the match doesn't
  bring it back.

**A correction that moves a game boundary is previewed before it applies.** A correction applies at
once just if all of these hold:

- Every game, set and match still ends in the same place, with the same winner.
- No gap or retirement is struck out, restored or left over.
- It doesn't add, change or remove a gap or a retirement.

That rule is only partly proved. The proof trusts the code to find which points and gaps end a game, a
set or the match, and to tell whether a correction is of a gap or a retirement. Those two jobs are only
tested. These are proved in full:

- A correction that needs a preview changes nothing until it's accepted.
- Accepting gives exactly the record that was previewed, and is refused if the record has changed since.
- Only a correction, or discarding leftovers, alters what's already recorded. Only a correction changes
  the format or the first server.

It's only tested that the page shows each preview before accepting it, and never replaces a whole record
instead. So are the preview's picture and sentences.

**A change of first server alone applies with no preview, and swaps holds and breaks.** It's proved
that it applies at once, keeps every point and score, and gives every point the other server. So every
hold becomes a break and every break a hold, and the serving figures and chances are worked out
afresh. The form warns of this before you save, and changing back restores them all. The warning, and
the words "held" and "broke", are only tested.

**Points left over after a corrected match ends are kept for review.** These are proved:

- A correction loses or alters no point, gap or retirement but its own.
- Each of those is either in the match or left over, and is left over just if the match was won before
  it. So discarding leftovers removes no point that was played.
- Discarding leftovers, deleting a match and resetting a changed sample happen only after a yes. This
  proof rests on Stet's experimental model of pages.

That those three remove just what was asked about, and that nothing else writes over a saved match, is
only tested.

**The report lists no point twice** among the biggest, or among the turning points. That's proved, and
so are these:

- The biggest points are ten of the match's own, or a fifth of them rounded up if that's fewer. They
  come biggest first, and no point outside them has a larger stake than one inside.
- There are at most five turning points, in the order played. Each moved the chance toward its winner,
  and no point did so by more than the largest of them.
- No two turning points come from one game, or from one spell at one end in a tiebreak. A point that
  moved the chance toward its winner is left out only for a better one from its own game or spell, or
  for five better ones. Of two that moved it equally, the earlier is the better.
- The break chances are just the points on which the receiver could have won an ordinary game.

These proofs take each point's stake, and how far it moved the chance, as given. Working those out is
only tested, as are the chances, the calls and the other figures. Points whose stakes differ by less
than a billionth of the match's largest may rank as equal.

**Scrolling never changes a match.** That's only tested, by swipes from each control within the three
tabs, with Chromium's emulated touch. The touch that stops a glide has no test, and was tried once by
hand. That a slider stays in place is only tested too.

**A score reads the same way round on the screen, whatever the names.** That's only tested.
test/names.py measures where Chromium puts each letter, on every screen and in the copied summary, and
compares that with Latin names. It doesn't try the browser's own title bar, or paste into another app.

**Matches saved before there were gaps or retirements open as they were.** That's only tested. A tab
that still has the page from before retirements can't read a match that has one, and says so. The page
from before gaps can't read any match that this one has saved.

**After one visit, the page opens with no network.** That's only tested. test/offline.py serves the
built site from a folder, stops the server and restarts Chromium. It then starts a match, scores,
reopens it and reads the report. It doesn't try a slow network, or an update to a new release. Nothing
has been tried on a phone, including the real voice and keeping the screen awake.

## Choices and limits

- Undo and a change of format are corrections too, so undoing the point that won a game is previewed.
- Removing one point doesn't ask first, even a leftover. If it moves no game's end, it goes at once.
- A new first server or format that moves no game's end has no preview, unless it moves the end
  of a set or the match, or strikes out or restores a gap.
- A standing fault belongs to the point that's being played, and not to a player. The scorer saw that
  serve miss, and a correction only puts right who hit it. If that's wrong, Undo takes it back. It goes
  if a correction ends the match.
- Two tabs may score one match. If both change it at the same instant, the later save wins.
- There's no export. Matches are only in this browser, and go if it clears its data.
- New names are saved at once, even if the format and first server that came with them are declined.
  The whole form is refused if another tab has changed the names or the scorecard since it was opened.
- A name with right-to-left letters is shown and copied between two invisible Unicode marks, which keep
  the words and figures around it in order. It's saved as typed, and a Latin name gets no marks.
- An ordinary game in the log has the server's points first, as they're called. A tiebreak has your
  player's first.
- A new format never rereads a gap's 30–15 as a tiebreak's 2–1. The gap is struck out, and can be
  changed.
- On a narrow screen a preview has Apply on the left, so that one tap too many on Undo can't press it.
- Leftovers are in no figure, and count again if a correction reopens the match. Undo is off while
  there are any. One can be removed by itself, like any other point.
- A gap keeps its score as it was stated, and a new format reads the games afresh. So 4–1 can become a
  finished short set, and 1–0 a match tiebreak that was won. Those are previewed.
- Undo brings back a gap's fault, but removing the gap doesn't. A gap that's added before an earlier
  point leaves a standing fault alone. Undo keeps a first server that was chosen in the form.
- A leftover gap can be removed or discarded, but not changed, since no score fits after the match.
- A gap that's changed to skip nothing stays a gap until it's removed.
- A match tiebreak that ended unseen has no points, and reads 1–0.
- The log puts a gap in the game where it began. The report says that play wasn't seen only if a gap
  counts.
- The log puts a retirement last in the game where play stopped, which is at the top. To change who
  retired, take it back and record it again. A leftover one is removed in the log, since Undo is off.
- If a correction finishes the match before its retirement, the result on court stands, even if the
  player who retired is then the winner. The retirement is left over, and counts again if the match
  reopens. Both are previewed.
- A retirement before any point of a match that's just one tiebreak reads "[0–0] ret."
- The court picture follows a gap, but has to guess the length of a tiebreak that ended unseen, so it
  may need flipping.
- If a correction hands an ace to the receiver, or a double fault's point to the server, the note is
  struck out and isn't counted. A first fault before it still counts.
- First-serve figures appear only once a fault has been noted. Tiebreaks have no break points.
- It scores singles, and every set has a tiebreak. There are no walkovers, defaults or penalties.
- "Explore this sample match" opens the original sample. If it has been changed, the page asks first.
- A winner "came back" if their chance fell below one in three. An underdog's has to fall below two
  thirds of what they began with. Only the chances before and after recorded points count.

## The code

site/src/rules has the rules, with no vars or views. matches.stet has what's saved, views/ has the
screens, and page_tests/ drives them. The files whose names end in laws.stet are only there to be
proved. saved/ records the layout of a saved match, and proofs/ keeps the proofs that were slow to
find. Some tests need Chromium, and the scripts in test/ need Python 3 as well.

laws.stet takes its terms, such as "is a tiebreak", from rulebook.stet. That has its own numbers and
calls none of the scorer's logic, so a new format has to be written in both.

The page uses Stet's look, icons, dialogs, tabs, menus, toasts, tooltips, shortcuts and data table.
It leaves these parts:

- extra/data_table, for the scoreboard and the log of points. The scoreboard is two lines with no
  headers, and the log is rows of buttons that wrap.
- extra/diff_view, for previews. It compares text, and a preview compares where games end.
- widgets/range_slider, for the serve strengths. It has two thumbs, and a strength has one.
- extra/undo. It restores whole copies, which would go around the preview and be lost at a reload.
