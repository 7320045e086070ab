# Reviews

## 2027-01-09, at 509ef19

Tried, in Chromium: moving tops by pointer and keyboard, long runs of Undo, eight phone sizes, odd
names, sorting Compare, damaged and full storage, 250 random steps, and pictures on the software GPU.
Outside the browser: each local of Sky lobbies moved against the same one redrawn, single banks of 1
to 30 cars, and twelve two-day runs with tops moved and banks rebuilt every few minutes. Nothing
panicked, and everyone got home. No real GPU or phone was to hand.

### Bugs, worst first

1. **A bank that's brought to a height can have a different trial from one that's drawn there.**
   - Input: in Sky lobbies, raise Local F to 76, pick Every floor, and keep that as "Raised". Open Sky
     lobbies again, demolish Local F, and draw a local in columns 17 to 20, from 50 to 76. It's Local F
     again, with the same four cars and the same stops, 50–76. Open Compare.
   - Right: the same figures for both. The ticket says that this must hold, and README.md says "Only
     the layout counts, and not how it was reached."
   - Seen: Raised has a mean wait of 1m 08s, a 95% wait of 4m 38s and a mean journey of 3m 16s. The
     present tower has 1m 09s, 4m 49s and 3m 17s, and is marked "Beaten by Raised". Local J at 176
     differs too, with 95% waits of 5m 11s and 5m 05s.
2. **On a small phone held sideways, the end of a bank's card can't be reached.**
   - Input: a touch screen of 667 × 375. Open Report, and then Local H.
   - Right: every button of the card can be tapped, as it can at 360 × 640.
   - Seen: the card runs off the screen, and doesn't scroll by finger or wheel. Demolish starts 45
     pixels below the edge, and only the top 7 pixels of Lobbies only, Even floors and Lower half show.
     The card also covers all of the toolbox, Undo included. Raise and Lower are still on the screen.
3. **Pressing the pattern that's already chosen makes a copy of the design.**
   - Input: in Sky lobbies, open Express C, press Lobbies only, which is already lit, and choose Sky
     lobbies from the menu.
   - Right: nothing is set aside, since no stop has changed and a blueprint already holds the layout.
   - Seen: the tower is set aside as "Your design 1".

### For the owner to decide

- **Lowering a top can demolish a car,** as README.md says, though the ticket has "Its cars carry on
  from where they are, with their riders and their queues." Lower Local H at 9:00, and the car in
  column 19 is demolished with 4 aboard. Its 120 bookings are dropped, though only 3 were for floor
  125, and a new car starts at 100. Is that acceptable?
- **With storage full, a layout that you leave is lost at the next reload.** With 388 designs the size
  of Sky lobbies, raise Local H and choose Relay. The page says "Your changes couldn't be saved on
  this device", but saves Relay over the layout that it couldn't set aside. Should it refuse to leave?
- **One unreadable design hides them all.** With one good and one damaged design saved, neither is
  listed. The next Keep replaces both. The browser keeps the old text, but the page can't bring it
  back. Should the good ones be kept?
- **Undo holds 100 steps,** which README.md doesn't say, and each floor is a step. Raise a local from
  10 to 120, and Undo stops at 20. Is that enough?
- **A real wait has no limit,** as README.md says. Two cars from the street to 200 gave a wait of
  36m 53s, where twenty minutes is the longest quote that anyone accepts.
- **Names can look blank or alike.** A lone zero-width space is a name, and "Sky  lobbies", with two
  spaces, is accepted and shows just as the blueprint does.
