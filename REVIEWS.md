# Reviews

Bugs 1 to 4 and 6 have since been fixed. Bug 5 and questions 2 to 11 stay as they are, by the owner's
choice, and README.md gives them as limits.

## 2027-01-09, of 53b8e6d

Two bugs, both in the editor. Places are meters east and south of the map's northwest corner.

**Tried** on the built page in headless Chromium, by mouse, keys and an emulated touch screen:
touch-ups and Undo, reloads, two tabs, full storage, odd names in links, keys under dialogs, and drags
off the map. I had no real phone. In throwaway tests, I tried some 8,000 dabs of water on won copies
of the eight, 3,000 dives under par in the eight, and 573 dives in caves painted at random. Nothing
panicked or hung, no dive beat par, and in the painted caves no line was left slack and none got out
where the survey finds no way.

### Bug 1: on a touch screen, a tap by a wall doesn't add a knob

- **Input.** On a touch screen (390×844 or 1024×768), copy First Bend, choose Knob, and tap the wall
  at (8.4, 5.4). In a page test, that's `finger_down` and `finger_up` there, run with `--browser`.
- **Right answer.** A sixth knob, as with a mouse. The status says "Press by a wall to add a knob",
  and it's the ticket's case 1.
- **What it did.** The knob was added and at once removed, so there were still five, and no message.
  Twelve taps along a blank cave's walls left no knob at all. A drag to the wall does add one, as
  does a tap well out in the water.
- **It can cost the par unseen.** In a won copy, tap (14, 13.2). The map and the status don't change,
  but it says "No par yet". One Undo should bring the par back, as the ticket says. It brings an unfit
  knob, and only a second Undo brings the par.

### Bug 2: a dab of water 19 m away takes the par and the plan

- **Input.** Copy The Colonnade, and drag a route from the entrance by (3.5, 11.4), (6.3, 4.3),
  (6.6, 4), (7.9, 0.9), (13.5, 3.1), (12.5, 6), (15.6, 11.4), (20.2, 14.7) and (24.1, 9.8) to the
  chamber, with one move of the pointer to each. Tie Knob 5 and dive, for "Par 1". Press Edit, and
  paint one dab of 2 m water at (27, 2), which adds an alcove to the chamber.
- **Right answer.** It keeps its par and its plan. The dab puts nothing in the route's way, so by the
  ticket it's a touch-up. README.md allows only that paint can shift "the walls near it".
- **What it did.** "No par yet", no done mark, Share disabled, and the plan was dropped, with no word
  of why. The route no longer fits at (7.8, 1.9), where it brushes the north wall.
- In throwaway tests, dabs 8 to 18 m away blocked winning routes in The Hairpins, The Ammonite and The
  Last Sump too. It takes a route that brushes a wall at just the spot that moves.

### For the owner to decide

README.md names or allows each of these. I saw each one, and each could hurt a player.

1. **Should water ever block a route?** Win a copy of First Bend with Knob 3, by (9.6, 7.6),
   (14.2, 4.2) and (19, 7.6), and then straight to the chamber. Paint a side passage of 2 m water from
   (24, 10) to (24, 4). The par and the plan both go, though that's just the polish that the ticket
   asks for. Undo brings them back, but not after a reload.
2. **Should she snag in a squeeze that she has just swum through?** In a blank cave, paint 1 m rock
   from (14.4, 4) to (14.4, 7.1), and from (14.4, 12) to (14.4, 9.3). Draw a route through the gap by
   (13, 8.2) and (15.5, 8.2). The line lies straight through open water, and the survey gets a 98 cm
   diver out, but it's "You lost the line". The search's 16 cm grid also cost 9 of the 573 random dives.
3. **Should the page say why a par has gone?** It never does, even when the route is still clear and
   the line now snags, which is the question at the top of README.md.
4. **Should a tab that's out of date say so?** Win a cave with 2 ties, touch it up in a second tab, and
   win with 1 in the first. That shows "Par 1" with no warning, but the list says "Par 2", and a reload
   loses the win. An edit in the first tab silently replaces all the paint from the second.
5. **Should the editor say that storage is full?** It takes stroke after stroke with no warning until
   Try it is pressed, and a reload loses them all. If one of them dropped the plan, the cave comes back
   as it was with its par, but without its plan.
6. **Should Undo take away a later win?** Add a decoy knob to a copy, win without it, and press Edit and
   Undo. It's "No par yet", with no Redo, though removing that knob by hand is a touch-up.
7. **Should a scrap of rock that's worn away leave a slot?** In a blank cave, put a dab of 1 m rock at
   (14.4, 8.1), and one of 1 m water at (14.7, 8.1). The rock goes, but a patch of slot a meter long
   stays, and stops the diver.

## 2027-01-09, a second look, of 69265bc

Four more bugs, worst first, and none in the rules. The numbers carry on from the review above, whose
findings I didn't try again.

**Tried** on the built page in headless Chromium, by mouse, keys and an emulated touch screen, with no
real phone: knobs close together, a name that's half typed, where the focus goes, canceled touches, a
link opened behind a dialog, storage that's blocked outright, a cave at its paint limit, a dive watched
to its end, and some 20 sizes of window. Throwaway tests found nothing:
- All 2,189 ways to spend the ties on the eight's par routes. Each agreed with the survey, at her exact
  width and reach.
- 1,359 lines among painted pillars, all taut, and 28 dives tied to four knobs at almost one spot.
- 1,200 single dabs, each of which left its own ground under it, and 4,080 routes steered round a dab
  by the chamber, none of which ran away.

### Bug 3: a press right on one knob ties or removes its neighbor

- **Input.** Copy First Bend, and add a knob at (15.2, 2.9), a meter from Knob 3. Win over the bend with
  that new knob alone. On a 390×664 touch screen, press Edit and Knob, and tap the very middle of Knob 3,
  which is now spare.
- **Right answer.** Knob 3 goes, and the par stays. The status says "press a knob to remove it", and the
  ticket makes taking away a spare knob a touch-up.
- **What it did.** It removed the other knob, and with it the par and the plan. Undo brings them back.
  At 390×844 the same tap is right.
- **It ties the wrong knob too,** for whoever is sent the cave. Add that knob as a decoy to a won copy,
  and open its link at 390×664 or 360×640. A tap on the middle of Knob 3 ties Knob 6.
- **With a mouse, the knobs have to be closer.** In a won copy at 1280×800, add a knob by pressing the
  water at (13.9, 3.8). It lands 2 cm from Knob 3, so the two look like one. After Try it, pressing that
  tied knob spends a second tie, for "0 ties left, 2 placed", and never gives back the first. Only a
  sliver of the ring, a pixel wide, still unties it.

### Bug 4: on a touch screen, Undo after painting takes back the name and leaves the paint

- **Input.** On a touch screen (390×844 or 1024×768), edit a won copy of First Bend, and choose Rock and
  1 m. Type the name "Dark Bend", without Enter. Tap the route at (16.6, 5.9), or drag across it, which
  loses the par. Press Undo once.
- **Right answer.** The rock goes, the par and the plan are back, and it's still "Dark Bend", as with a
  mouse. The ticket says that one Undo straight after an edit must do that.
- **What it did.** The name went back to "First Bend", with no Redo. The rock stayed, and so did "No par
  yet". It takes a second Undo.
- Type a name, paint by dragging, and reload: the paint was stored, but the name that was typed before
  it is lost.

### Bug 5: the Share dialog can offer the link of a cave that's no longer open

- **Input.** Press Share in a won cave. With the dialog still up, go to a friend's link in that tab.
- **Right answer.** The dialog closes, or has the link of the cave that's now open. It's headed "Share
  this cave", and doesn't name it.
- **What it did.** The friend's cave opened behind it, and its link still opened my own cave. Closing
  the dialog and pressing Share again gives the right one.

### Bug 6: in a window about 640 pixels wide, the status can't be read

- **Input.** At 640×900, which is half of a 1280 pixel screen, finish a route in The Ammonite.
- **Right answer.** All of "Picture the line pulled taut. Press knobs to tie it clear of the slots, and
  then dive." shows, as it does at 720 pixels.
- **What it did.** It showed "taut. Press knobs to tie it clear of the slots,". The start is under the
  map, where no scrolling finds it, and the end is below the window. First Bend's is cut off too.

### For the owner to decide

I saw each of these, and README.md allows it or is silent.

8. **Should a cave that has run out of paint be stuck for good?** At 3,000 dabs the status says "Undo
   gives some back", and still does after a reload, when Undo is disabled. A copy has no paint left
   either, so its walls can never be changed again.
9. **Should a second win with as few ties count for nothing?** Win a copy of First Bend with Knob 3, add
   a knob at (15.2, 2.9), win with that alone, and remove Knob 3. It's "No par yet", though the plan on
   show has just got out with one tie.
10. **Should a name that's too long be dropped without a word?** Type 31 characters or more, and press
    Try it. The cave keeps its old name, and the reason, which Enter would have shown, isn't on the page.
11. **Should a touch that the system cancels still edit the cave?** With the Chamber tool, a finger
    that's put down and then canceled, as a swipe from the screen's edge can be, moves the chamber and
    takes the par. Undo brings it back.
