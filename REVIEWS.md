# Reviews

## 2027-01-08, of 65a5b51

The built page was driven in Chromium, by mouse, keys and emulated touch. No real phone was tried.
Each case begins on a fresh page, and a point is in pixels from the window's top left.

### Bugs, worst first

1. **One tap of a finger can lose a patch for good.** On a touch screen of 390 by 844, press Pick one
   for me and Rise. When the picture is still, tap the pavement once at (352, 56).
   - Right: the tap starts a new patch, and a notice offers the old one back for ten seconds, as
     README.md says. That's what a tap at (150, 56) does, or a mouse click.
   - Seen: "Your patch of 1 tile", and no notice. The same tap also presses the notice's ×, which
     appears under the finger, so the 26 stones can't be brought back.
   - At (272, 56) it presses Bring it back instead, so the tap seems to do nothing.
   - It's the same on the ground after Somewhere far, and wherever the × appears at 667 by 375 and
     1024 by 768. A test tab in Chromium shows it too, by `add_touch_screen`,
     `finger_down("The plaza", 352.0, 56.0)` and `finger_up`.
2. **A double click on Bring it back doesn't bring the patch back as it was.** At 1168 by 600, press
   Pick one for me and Rise, click at (450, 450), and press Descend. Then double-click Bring it back.
   - Right: "Your patch of 26 stones", as after one click. She never chose another stone.
   - Seen: "Your patch of 27 stones", with no warning. The stone behind the button has been added.
     It's the same by finger, with 0.1 to 0.35 seconds between the two taps.
   - Without Descend, the patch is replaced again at once by "1 tile", and offered back again.
3. **A tap near the side of the picture also sets off a flight.** On a touch screen of 390 by 844,
   tap once at (28, 236), or at (362, 236).
   - Right: the stone is chosen and the picture stays still, as it does for a mouse.
   - Seen: the stone is chosen, and the same tap presses "Go to your patch", which appears under the
     finger. The picture flies some 170 pixels, and taps on more stones do nothing until it lands.

### For the owner to decide

README.md gives the first five, and each was seen to be so.

- Pick one for me ends a patch at one press, with no offer to bring it back, even one that was grown
  by Add to my patch. README.md says the same of Clear, a new outline and a reload.
- Starting a trip withdraws Bring it back. So a stray tap and then a press on a row lose a patch.
- An add can turn other rows into "No longer a twin", where the ticket has every twin gain the stone.
  That's common, and nothing warns of it or undoes it. Taking the stone out chooses the list afresh.
- The page freezes at Add, even for a small patch. With two twins alike for 70 paces, that took 0.6
  seconds, or 2.2 with the processor slowed four times, as a phone's might be.
- One bad entry in a saved album starts all of it afresh, and the page can't bring the others back.
- A twin with the same center as the patch is said to be "0 paces south". To see one, click at
  (793, 331) and (728, 341), at 1168 by 600, and read row 1.
- In the ticket's first case, the pair's words break a line inside an address, as "D-5 E-" and "1".

### Tried, and found right

- About 150 adds and 270 compared pairs, at random places on six levels, against a separate model of
  the tiling: counts, refusals, emptied rows, turns, distances, directions and likenesses. The number
  of stones in a likeness differed only by those whose centers are exactly on its circle.
- Adds and trips at the north and south edges, and from the ground under patches on levels 8 to 24.
- A patch of 4,283 stones at 3840 by 2160: each reach (9 seconds for 200), four adds in a row while
  the count ran, and a new patch during a search.
- Search twice as far pressed twice in six windows, two offers at once, odd and huge addresses, a
  link followed with a patch chosen, and the album in two tabs and with storage full.
