# Tennis Point by Point

A two-button tennis scorer that knows serve, ends and tiebreaks, and afterward picks out the points
on which the match turned. It's a web page with no server, and matches are saved in the browser.
It's written in Stet, whose pages are experimental, and has been tried only in Chromium.

    stet run --watch    # serves it, and prints its address
    stet test           # checks the code and runs its tests
    stet prove          # proves its claims
    stet release        # writes the site to site/dist

## Using it

Name the players, and choose the first server and a format. Or open the sample match.

- **Score.** Tap who won each point. If you like, tap Fault before it, and Ace, Winner or Error after
  it. The page calls the score, the server and the changes of ends, aloud if you ask. The keys are
  1, 2, F and U.
- **Points.** Tap any point to change it, remove it, or add a missed one before it. The ⋯ menu changes
  the names, the first server or the format.
- **Report.** See the chance of winning after every point, the turning points, how your player fared
  on the biggest points, the break chances and the serving figures.

The chances assume that each server wins a fixed share of points, which two sliders set. A point's
*stake* is the gap between the chance of the match after winning it and after losing it. The *biggest
points* are the ten with most at stake, or a fifth of a short match. The *turning points* are the five
that moved the chance furthest, with at most one from each game, or each spell at one end in a tiebreak.

## The rules that it keeps

The proofs are about the functions in site/src/rules. That the page calls them, and draws and saves
their answers, is only tested.

**The same points and format always give the same score and server.** No score is stored. It's proved
that the score and the server depend only on the format, the first server and who won each point.
These are proved for every format too, in laws.stet:

- Losing a point wins you nothing, and no point changes the score of a finished match.
- An ordinary game takes four points and a lead of two, or of one under no-ad. A set takes the
  format's games and a lead of two, or a tiebreak.
- The serve changes when an ordinary game ends, and neither it nor the ends change during one.
- In a tiebreak the serve changes after each odd point, or in Fast4's after the second, fourth and
  sixth. Whoever served first in it receives first in the next set.

When a tiebreak begins and ends, how many sets win the match, and just when the ends change are only
tested, by examples and against a second scorer on generated matches.

**A correction that moves a game boundary is previewed before it applies.** It's proved that a
correction applies at once just when every game, set and match still ends on the same point, with the
same winner. Otherwise nothing changes until its preview is accepted. Accepting gives exactly the
record that was previewed, and is refused if the record has changed since. The preview's picture and
sentences are only tested.

**Points left over after a corrected match ends are kept for review.** It's proved that a correction
loses or alters no point but its own, and that each recorded point is either played or left over.
Under Stet's experimental model of pages, it's also proved that "Discard leftovers" and deleting a
match happen only after a yes.

It's also proved that no point outside the biggest has a larger stake than one inside. The chances and
stakes themselves, the turning points, the calls and the figures are only tested. Opening the page
offline was tried by hand. The browser's real voice, and keeping the screen awake, haven't been tried
on a phone.

## Choices that the brief left open

- Undo and a change of format are corrections too, so undoing the point that won a game is previewed.
- Leftovers are in no figure, and count again if a correction reopens the match. Undo is off while
  there are any. One can be removed by itself, like any other point.
- If a correction hands an ace to the receiver, or a double fault's point to the server, the note is
  struck out and isn't counted.
- First-serve figures appear only once a fault has been noted. Tiebreaks have no break points.
- It scores singles, and every set has a tiebreak. There are no retirements or penalties.
- The sample is reset each time "Explore this sample match" is pressed.
- If two tabs change one match at the same instant, the later save wins.

## The code

site/src/rules has the rules, with no vars or views. matches.stet has what's saved, views/ has the
screens, and page_tests/ drives them. saved/ records the layout of a saved match.

The page uses Stet's look, icons, dialogs, tabs, menus, toasts, tooltips, shortcuts and data table.
It leaves these parts:

- extra/data_table, for the scoreboard and the log of points. The scoreboard is two lines with no
  headers, and the log is rows of buttons that wrap.
- extra/diff_view, for previews. It compares text, and a preview compares where games end.
- extra/undo. It restores whole copies, which would go around the preview and be lost at a reload.
