# Reviews

## 2027-01-08, at f72fbd3

The page was served by `stet run` and driven in Chromium, with emulated touch for phones. No real phone was tried. Sizes and points are in CSS pixels of the window, and (x, y) is a column, as in README.md.

### Bugs, worst first

**1. On a touch screen, one tap can play a move, with no chance to read its preview.**

- Input: on a first visit at 390 × 844, tap View from above, and pinch out from 200 to 250 pixels. Tap the dot of (4, 5) once, at 344 across and 613 down.
- Right: the tap only aims. README.md says to "tap it and then the glassy cube that appears".
- Seen: Gold's cube is played on (4, 5) at once, and the page answers it.
- It happened for dots at the canvas's bottom right, where "Place it" would show, at 390 × 664 and 844 × 390 too. At 375 × 553 it needs no zoom: from above, tap the "(4)" of (4, 5), at 293 across and 522 down. Undo takes the move back.

**2. On a phone held sideways, part of the crystal can't be tapped or dragged.**

- Input: on a first visit at 800 × 390, tap the dot of (5, -4), at 758 across and 189 down.
- Right: a glassy cube appears there, as it does for any other dot in sight.
- Seen: nothing is aimed at, and the sound is muted, which is saved. The same happens at 740 × 360 and 667 × 375.
- From above at 667 × 375, none of the five dots from (5, -4) to (5, 0) can be tapped, and the view's buttons hide or cross their levels. A tap on (5, -2) presses Turn right. Turning the crystal brings those columns into reach.
- A finished crystal says "Drag to turn it in the light", but a drag that starts on its upper right does nothing, though no button shows there. Start at 710 across and 170 down at 844 × 390, or at 560 and 150 at 667 × 375.

### For the owner to decide

These look deliberate, but could hurt a player. The moves are for two people on the plain seed with four terraces.

- **The beads can seem to contradict the result.** In the game below, the page says that Gold wins, as "ending at level 6 beats level 5". But Gold's beads end at level 4 and Azure's at 5, and the winning staircase isn't marked. Should a finished crystal show the staircase that decided it? The beads were the wrong way round in 2 of 300 random games. A phone's cards have no Levels, so during play they don't show who leads a tie either.

  (4, -1), (-5, -4), (-5, -5), (-4, -1), (-5, 1), (-3, -4), (-2, -3), (5, -4), (-4, -2), (-3, -1), (3, -4), (-1, 0), (5, -2), (-4, 3), (-3, 2), (1, -3), (3, -4), (0, 3), (-4, 3), (1, -3), (5, 4), (-2, 5), (4, -5), (-2, -4), (-5, 1), (1, 4), (-2, 5), (-1, -2), (-4, 3), (5, -5), (-1, 2), (-5, -3), (0, 5), (-3, -2), (2, 1), (2, -4), (-1, -4), (-2, 3), (2, -1), (4, 1), (4, -5), (1, -5), (4, 5), (2, -5), (-4, -4), (-5, 0), (3, 2), (2, -5)
- **A newest cube on a shorter staircase gets no bead,** though the ticket asks for one. README.md's question and its example still stand.
- **A tap on the chosen column's wall places the cube,** though README.md says that a tap off the glassy cube "aims anew". At 390 × 844, play (4, 4), (-4, 0), and tap (4, 4). Then tap the silver wall at the foot of that column, at 225 across and 579 down. The cube is played. Should the page change, or the sentence?
- **Start can do nothing, and not say why.** Open `?seed=217&terraces=4`, change the saved game without this tab hearing of it, and press Start. The newer game is kept, as README.md says. But the dialog closes and the link leaves the address, so the seed's number is lost.

### Tried, with no bug found

- 150 random positions, on plain and numbered seeds of both sizes, against a separate model written from README.md. Each column's level, the overhangs, the beads' places, numbers and whiteness, the scores and the winners agreed. So did sampled previews and refusals.
- A whole game by Hint against each strength, and Undo after its end. No answer took more than 1.5 seconds.
- Two tabs taking turns against the page, full storage (the page warns), and saved games that were cut short or changed by hand.
- 17 odd seed numbers and 7 odd links. New game at nine sideways phone sizes, down to 568 × 232. (In a taller window of 915 × 520, its warning and buttons need a scroll.)
- New game and Rematch pressed twice, Enter held down, keys behind a dialog, the other mouse buttons, a two-finger tap, and levels on a phone that's zoomed right out.

### What's called proved

In a scratch copy, `stet prove` still passed with six slips at once: a move saved on the wrong column, the chosen seed ignored, dots on the page's turn, a Gentle hint, no levels from above, and a glassy cube taken as chosen when none was. The committed code has none of these. README.md now says where those proofs stop.
