# Reviews

## 2027-01-08, at f72fbd3

The page was served by `stet run` and driven in Chromium, with emulated touch for phones. No real phone was tried. Sizes and points are in CSS pixels of the window, and (x, y) is a column, as in README.md.

### Bugs, worst first

**1. On a touch screen, one tap can play a move, with no chance to read its preview.**

- Input: on a first visit at 390 × 844, tap View from above, and pinch out from 200 to 250 pixels. Tap the dot of (4, 5) once, at 344 across and 613 down.
- Right: the tap only aims. README.md says to "tap it and then the glassy cube that appears".
- Seen: Gold's cube is played on (4, 5) at once, and the page answers it.
- It happened for dots at the canvas's bottom right, where "Place it" would show, at 390 × 664 and 844 × 390 too. At 375 × 553 it needs no zoom: from above, tap the "(4)" of (4, 5), at 293 across and 522 down. Undo takes the move back.

**2. On a phone held sideways, part of the crystal can't be tapped or dragged.**

- Input: on a first visit at 800 × 390, tap the dot of (5, -4), at 758 across and 189 down.
- Right: a glassy cube appears there, as it does for any other dot in sight.
- Seen: nothing is aimed at, and the sound is muted, which is saved. The same happens at 740 × 360 and 667 × 375.
- From above at 667 × 375, none of the five dots from (5, -4) to (5, 0) can be tapped, and the view's buttons hide or cross their levels. A tap on (5, -2) presses Turn right. Turning the crystal brings those columns into reach.
- A finished crystal says "Drag to turn it in the light", but a drag that starts on its upper right does nothing, though no button shows there. Start at 710 across and 170 down at 844 × 390, or at 560 and 150 at 667 × 375.

### For the owner to decide

These look deliberate, but could hurt a player. The moves are for two people on the plain seed with four terraces.

- **The beads can seem to contradict the result.** In the game below, the page says that Gold wins, as "ending at level 6 beats level 5". But Gold's beads end at level 4 and Azure's at 5, and the winning staircase isn't marked. Should a finished crystal show the staircase that decided it? The beads were the wrong way round in 2 of 300 random games. A phone's cards have no Levels, so during play they don't show who leads a tie either.

  (4, -1), (-5, -4), (-5, -5), (-4, -1), (-5, 1), (-3, -4), (-2, -3), (5, -4), (-4, -2), (-3, -1), (3, -4), (-1, 0), (5, -2), (-4, 3), (-3, 2), (1, -3), (3, -4), (0, 3), (-4, 3), (1, -3), (5, 4), (-2, 5), (4, -5), (-2, -4), (-5, 1), (1, 4), (-2, 5), (-1, -2), (-4, 3), (5, -5), (-1, 2), (-5, -3), (0, 5), (-3, -2), (2, 1), (2, -4), (-1, -4), (-2, 3), (2, -1), (4, 1), (4, -5), (1, -5), (4, 5), (2, -5), (-4, -4), (-5, 0), (3, 2), (2, -5)
- **A newest cube on a shorter staircase gets no bead,** though the ticket asks for one. README.md's question and its example still stand.
- **A tap on the chosen column's wall places the cube,** though README.md says that a tap off the glassy cube "aims anew". At 390 × 844, play (4, 4), (-4, 0), and tap (4, 4). Then tap the silver wall at the foot of that column, at 225 across and 579 down. The cube is played. Should the page change, or the sentence?
- **Start can do nothing, and not say why.** Open `?seed=217&terraces=4`, change the saved game without this tab hearing of it, and press Start. The newer game is kept, as README.md says. But the dialog closes and the link leaves the address, so the seed's number is lost.

### Tried, with no bug found

- 150 random positions, on plain and numbered seeds of both sizes, against a separate model written from README.md. Each column's level, the overhangs, the beads' places, numbers and whiteness, the scores and the winners agreed. So did sampled previews and refusals.
- A whole game by Hint against each strength, and Undo after its end. No answer took more than 1.5 seconds.
- Two tabs taking turns against the page, full storage (the page warns), and saved games that were cut short or changed by hand.
- 17 odd seed numbers and 7 odd links. New game at nine sideways phone sizes, down to 568 × 232. (In a taller window of 915 × 520, its warning and buttons need a scroll.)
- New game and Rematch pressed twice, Enter held down, keys behind a dialog, the other mouse buttons, a two-finger tap, and levels on a phone that's zoomed right out.

### What's called proved

In a scratch copy, `stet prove` still passed with six slips at once: a move saved on the wrong column, the chosen seed ignored, dots on the page's turn, a Gentle hint, no levels from above, and a glassy cube taken as chosen when none was. The committed code has none of these. README.md now says where those proofs stop.

## 2027-01-08, a second review, at 8f53e48

This one looked where the first didn't. The site that `stet release` writes was driven in Chromium, with emulated fingers and stylus. No real device was tried. The code hasn't changed, so the two bugs above still stand. Games are on the plain seed with four terraces.

### Bugs, worst first

**1. Zooming the view from above can wipe out every level.**

- Input: on a first visit at 390 × 844, tap View from above, and let it settle. Put one finger at 195 across and 377 down, and then another at 195 and 477. Spread them evenly, to 362 and 492 down.
- Right: the same view, larger, with its levels. README.md says "pinch to zoom", and "From above, each column shows its top cube's level".
- Seen: all 117 levels vanish. The crystal still looks flat, so nothing shows a column's height. View from above brings the levels back, but undoes the zoom.
- It happened with diagonal pinches too, and with the lower finger held still. An exactly horizontal pinch kept the levels, and so did the one above with the lower finger put down first.
- With a mouse at 1280 × 800, press V, and scroll one notch over the crystal 0.2 to 0.7 seconds later. The levels go, and don't come back. Zooming with + at such a moment keeps them. They also go after a drag of 100 pixels to the right that strays one pixel up.

**2. A stylus plays a move at its first tap, and the tap that should confirm it plays another.**

- Input: start a game for two people, on a touch screen at 820 × 1180. With a stylus that doesn't hover, tap the dot of (4, 0), at 568 across and 672 down. A second later, tap the cube that appears, at 568 and 646.
- Right: one Gold cube on (4, 0), after a preview. README.md says "on a touch screen, tap it and then the glassy cube that appears", and a finger at the same two points does just that.
- Seen: the first tap plays Gold's cube with no preview. The second makes Azure's move, and spends a cap on that cube. Undo takes them back.

**3. The crystal disappears when the browser resets its graphics.**

- Input: at 1280 × 800, with the canvas drawn by the GPU, play (3, 0), (-3, 0) for two people, and leave the page alone. Then have the browser lose the canvas and restore it, as it does when a graphics driver restarts. Here the GPU was SwiftShader, and the reset was DevTools' `Browser.crashGpuProcess`.
- Right: the crystal is drawn again, since the page still says "Choose a dot to grow a cube".
- Seen: the canvas was restored, and was still blank 8 seconds after the reset. The crystal came back when the mouse moved over a column. The game isn't lost.

### For the owner to decide

- **A hint that's on its way overrides what you do meanwhile.** For two people at 390 × 844, play (3, 0), (-3, 0), (4, 0), (-4, 0). Tap Hint, and at once tap the dot of (0, -4), at 256 across and 357 down. Its glassy cube appears and then jumps to (2, 1), which is what "Place it" plays. The hint takes the focus too: press Enter on Hint, and at once Tab to New game. Once the hint has come, Enter plays it. The wait was about a second here. Should a new aim, or moving the focus, cancel a hint?
- **A quick click on a chosen glassy cube is ignored,** though README.md says that a click anywhere on it places it. Press an arrow key, and double-click the dot of (0, 4). The first click aims, and the second does nothing. That's the price of ignoring double clicks. Should the sentence say so?
- **The view's buttons can't be seen over a zoomed crystal.** At 390 × 844, pinch out from 100 to 220 pixels. They're gray on silver, and Turn left all but vanishes. Should they have a background?

### Tried, with no bug found

- Two whole games by touch from above, on seed 9999 with four terraces and seed 1 with three, with the window resized in mid-game. Each move landed on its column, and the results agreed with a separate model.
- Ruthless, which gives the hints, chose a best last move for Gold in all of 120 games, by an exhaustive search. Against Keen it won 16 of 24 games, drew 5 and lost 3.
- The browser's own audio: one chime for each cube after a click or a tap, and none when muted. Nobody listened to it.
- Storage that's blocked altogether, a worker that won't start, going offline, and Back after starting a link's game in the same tab.
- Keys with nothing in focus, after Rematch and with Caps Lock. A drag let go outside the canvas. A hint that arrives behind New game.
- A finished game at eight sizes from 320 × 568 to 1024 × 1366, none of which scrolls sideways. At 320 wide, Rainbow light loses its icon off the left edge, and at 568 × 320 most of the crystal needs a scroll. After a minute in rainbow light, the heap was 3.5 MB.
