# Reviews

## 2027-01-08, of 65a5b51

The built page was driven in Chromium, by mouse, keys and emulated touch. No real phone was tried.
Each case begins on a fresh page, and a point is in pixels from the window's top left.

### Bugs, worst first

1. **One tap of a finger can lose a patch for good.** On a touch screen of 390 by 844, press Pick one
   for me and Rise. When the picture is still, tap the pavement once at (352, 56).
   - Right: the tap starts a new patch, and a notice offers the old one back for ten seconds, as
     README.md says. That's what a tap at (150, 56) does, or a mouse click.
   - Seen: "Your patch of 1 tile", and no notice. The same tap also presses the notice's ×, which
     appears under the finger, so the 26 stones can't be brought back.
   - At (272, 56) it presses Bring it back instead, so the tap seems to do nothing.
   - It's the same on the ground after Somewhere far, and wherever the × appears at 667 by 375 and
     1024 by 768. A test tab in Chromium shows it too, by `add_touch_screen`,
     `finger_down("The plaza", 352.0, 56.0)` and `finger_up`.
2. **A double click on Bring it back doesn't bring the patch back as it was.** At 1168 by 600, press
   Pick one for me and Rise, click at (450, 450), and press Descend. Then double-click Bring it back.
   - Right: "Your patch of 26 stones", as after one click. She never chose another stone.
   - Seen: "Your patch of 27 stones", with no warning. The stone behind the button has been added.
     It's the same by finger, with 0.1 to 0.35 seconds between the two taps.
   - Without Descend, the patch is replaced again at once by "1 tile", and offered back again.
3. **A tap near the side of the picture also sets off a flight.** On a touch screen of 390 by 844,
   tap once at (28, 236), or at (362, 236).
   - Right: the stone is chosen and the picture stays still, as it does for a mouse.
   - Seen: the stone is chosen, and the same tap presses "Go to your patch", which appears under the
     finger. The picture flies some 170 pixels, and taps on more stones do nothing until it lands.

### For the owner to decide

README.md gives the first five, and each was seen to be so.

- Pick one for me ends a patch at one press, with no offer to bring it back, even one that was grown
  by Add to my patch. README.md says the same of Clear, a new outline and a reload.
- Starting a trip withdraws Bring it back. So a stray tap and then a press on a row lose a patch.
- An add can turn other rows into "No longer a twin", where the ticket has every twin gain the stone.
  That's common, and nothing warns of it or undoes it. Taking the stone out chooses the list afresh.
- The page freezes at Add, even for a small patch. With two twins alike for 70 paces, that took 0.6
  seconds, or 2.2 with the processor slowed four times, as a phone's might be.
- One bad entry in a saved album starts all of it afresh, and the page can't bring the others back.
- A twin with the same center as the patch is said to be "0 paces south". To see one, click at
  (793, 331) and (728, 341), at 1168 by 600, and read row 1.
- In the ticket's first case, the pair's words break a line inside an address, as "D-5 E-" and "1".

### Tried, and found right

- About 150 adds and 270 compared pairs, at random places on six levels, against a separate model of
  the tiling: counts, refusals, emptied rows, turns, distances, directions and likenesses. The number
  of stones in a likeness differed only by those whose centers are exactly on its circle.
- Adds and trips at the north and south edges, and from the ground under patches on levels 8 to 24.
- A patch of 4,283 stones at 3840 by 2160: each reach (9 seconds for 200), four adds in a row while
  the count ran, and a new patch during a search.
- Search twice as far pressed twice in six windows, two offers at once, odd and huge addresses, a
  link followed with a patch chosen, and the album in two tabs and with storage full.

## 2027-01-08, a second look, of f21b4b3

The code is the same as above, so those three bugs are still open. This review went where that one
didn't: the stones under higher levels, the album, history, and the browser's own settings. The built
page was driven in Chromium, and points are given in the same way.

### Bugs, worst first

1. **A twin of a patch of tiles can be made of different stones.** At 1168 by 600, press Rise four
   times. In Album, press the Star card. In Twins, outline the five tiles that meet in the middle, by
   a loop of radius 36 round (768, 300). Press row 2 and Side by side, and set the height to 0.
   - Right: SPEC.md calls a patch a twin "only if it matches stone for stone". So this place isn't a
     twin, or at least the page mustn't say that the two places match where their stones don't.
   - Seen: "The two places match for 6.9 paces in every direction", over two halves whose stones
     plainly differ, right by the center. Of the 181 stones that are in view and wholly in the patch,
     139 have no match in the twin. None is purple, and a tap at (568, 240) says "Same". Only the five
     tiles' outlines match. Row 3 is the same, while rows 1, 4, 5 and 6 match in all 181.
   - It was also seen with a Star on levels 1, 2 and 3, and with one tile. For that, set the height to
     3 and click at (790, 310). In rows 2 and 3, none of the 11 stones in the tile has a match.
   - It wasn't seen in 36 twins of Pick one for me, or for the six other kinds of corner. If the owner
     meant only tile for tile, neither the page nor README.md says that the stones may differ.
2. **In a small or zoomed window, no card of the album can be seen.** Open Album at 546 by 260, which
   is a window of 1366 by 650 zoomed to 250%, and scroll the panel.
   - Right: the cards scroll into view, as the Twins tab's buttons and rows do in that window.
   - Seen: the words "Tap any point where stones meet…" stay over the whole panel, however far it's
     scrolled. So she can't see her finds, or click for a hint. The keyboard reaches the cards unseen.
   - It's the same at 480 by 240 and 512 by 280. At 550 by 320, a strip of 10 pixels shows.
3. **In high contrast, the row of the twin on show can't be read.** With `forced-colors: active`
   (emulated), press Pick one for me and row 2.
   - Right: it reads "7.9 paces south" and "12.3 paces", as clearly as the other rows.
   - Seen: those words are white on pale yellow, or black on dark brown in the dark scheme.

### For the owner to decide

- Bring it back ends a newer patch for good. Press Pick one for me and Rise, click at (450, 450),
  outline a new patch within ten seconds, and press it. The new patch, of 60 tiles here, isn't offered
  back. README.md doesn't list this among the ways to lose one.
- A flight that goes nowhere still swallows taps. On a trip, press Compare from your patch, wait, and
  press Back. The patch is in the middle already, but a tap on it 0.7 seconds later does nothing.
- A big rosette is never shown whole. At 1168 by 600, a Dahlia is taller than the picture, even when
  its card leads back to it, and a Sunflower turns all of the picture blue.
- Purple tiles hide the stones under them, where a patch's let them show. Pick on level 24, go to twin
  2, press First difference and set the height to 0, and the picture is one flat color.

### Tried, and found right

- 171 hints and taps in the album, against corners and rosettes worked out separately from the drawn
  stones. All 13 kinds were collected at each of nine places, on six levels and out to the edge.
- Each of the 24 levels' corners lie on those of the level below, at the start and near two edges.
- Escape after the focused sign has gone, a trip by keys alone, and double clicks on Pick one for me,
  Clear, Somewhere far and cards. Two-finger taps, long and canceled presses, and other mouse buttons.
- The browser's Back and Forward from a split, leaving the page and returning, serving it from a
  subfolder, a worker that can't be loaded, and storage that's refused.
- About 2,400 random clicks, drags, pinches, keys and resizes, with and without reduced motion. None
  raised an error or left the page stuck. Memory stayed level over 75 long drags. On a trip at 3840
  by 2100, the longest pause was 1.7 seconds.
