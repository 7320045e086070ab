# Reviews

The six bugs below have been fixed. The owner has settled the questions: each of those behaviors stays.

## 2027-01-09, at 509ef19

Tried, in Chromium: moving tops by pointer and keyboard, long runs of Undo, eight phone sizes, odd
names, sorting Compare, damaged and full storage, 250 random steps, and pictures on the software GPU.
Outside the browser: each local of Sky lobbies moved against the same one redrawn, single banks of 1
to 30 cars, and twelve two-day runs with tops moved and banks rebuilt every few minutes. Nothing
panicked, and everyone got home. No real GPU or phone was to hand.

### Bugs, worst first

1. **A bank that's brought to a height can have a different trial from one that's drawn there.**
   - Input: in Sky lobbies, raise Local F to 76, pick Every floor, and keep that as "Raised". Open Sky
     lobbies again, demolish Local F, and draw a local in columns 17 to 20, from 50 to 76. It's Local F
     again, with the same four cars and the same stops, 50–76. Open Compare.
   - Right: the same figures for both. The ticket says that this must hold, and README.md says "Only
     the layout counts, and not how it was reached."
   - Seen: Raised has a mean wait of 1m 08s, a 95% wait of 4m 38s and a mean journey of 3m 16s. The
     present tower has 1m 09s, 4m 49s and 3m 17s, and is marked "Beaten by Raised". Local J at 176
     differs too, with 95% waits of 5m 11s and 5m 05s.
2. **On a small phone held sideways, the end of a bank's card can't be reached.**
   - Input: a touch screen of 667 × 375. Open Report, and then Local H.
   - Right: every button of the card can be tapped, as it can at 360 × 640.
   - Seen: the card runs off the screen, and doesn't scroll by finger or wheel. Demolish starts 45
     pixels below the edge, and only the top 7 pixels of Lobbies only, Even floors and Lower half show.
     The card also covers all of the toolbox, Undo included. Raise and Lower are still on the screen.
3. **Pressing the pattern that's already chosen makes a copy of the design.**
   - Input: in Sky lobbies, open Express C, press Lobbies only, which is already lit, and choose Sky
     lobbies from the menu.
   - Right: nothing is set aside, since no stop has changed and a blueprint already holds the layout.
   - Seen: the tower is set aside as "Your design 1".

### For the owner to decide

- **Lowering a top can demolish a car,** as README.md says, though the ticket has "Its cars carry on
  from where they are, with their riders and their queues." Lower Local H at 9:00, and the car in
  column 19 is demolished with 4 aboard. Its 120 bookings are dropped, though only 3 were for floor
  125, and a new car starts at 100. Is that acceptable?
- **With storage full, a layout that you leave is lost at the next reload.** With 388 designs the size
  of Sky lobbies, raise Local H and choose Relay. The page says "Your changes couldn't be saved on
  this device", but saves Relay over the layout that it couldn't set aside. Should it refuse to leave?
- **One unreadable design hides them all.** With one good and one damaged design saved, neither is
  listed. The next Keep replaces both. The browser keeps the old text, but the page can't bring it
  back. Should the good ones be kept?
- **Undo holds 100 steps,** which README.md doesn't say, and each floor is a step. Raise a local from
  10 to 120, and Undo stops at 20. Is that enough?
- **A real wait has no limit,** as README.md says. Two cars from the street to 200 gave a wait of
  36m 53s, where twenty minutes is the longest quote that anyone accepts.
- **Names can look blank or alike.** A lone zero-width space is a name, and "Sky  lobbies", with two
  spaces, is accepted and shows just as the blueprint does.

## 2027-01-09, a second look, at 066cb73

The code is as the review above found it, so its bugs still stand. Tried, in Chromium: taps on the
tower itself, pressing twice in one place, windows the size of a tablet, keys in dialogs, menus and
the name field, two tabs editing and comparing at once, and 40 changes in mid-trial. Also four days
in a row and a replay, the weave on day 3, and seven extreme layouts, with up to 400 banks or 100
lobbies. Nothing panicked, and no trial took over three seconds. Touch was emulated, and the GPU was
the software one.

### Bugs, worst first

1. **On a phone, tapping a shaft to look at it can demolish it.**
   - Input: a touch screen of 390 × 844. Open the page, and with the Look tool, tap Local H once at
     floor 106, which is at (103, 432). In a test, that's `open_on_phone()`,
     `tab.finger_down(picture, 103.0, 432.0)`, a wait of 80 ms and `tab.finger_up()`.
   - Right: its card opens, and the tower stays as it is. Look says "Click a shaft to change it", and
     nobody has chosen a change yet.
   - Seen: the same tap also presses the button of the card that opens under the finger. Local H is
     demolished with no message, and the desks in reach go from 30,820 to 26,980. Undo brings it
     back, but a reload makes the loss final. A tap on Local I at floor 118 sets it to Even floors. At
     360 × 640, a tap on Local H at floor 114 lowers its top, and one on Express A at floor 70
     demolishes it. A tap with Stops can press the card's buttons too.
2. **Pressing Lower the top again, in the same place, can remove a car.**
   - Input: in Sky lobbies, draw a local in columns 8 to 10, from 30 to 50. Press Lower the top three
     times without moving the mouse, at 1280 × 800, or the finger, at 390 × 844.
   - Right: three cars, with their top at 47. The ticket says "Each press moves the top by one floor".
   - Seen: one car, with its top at 49. The first press brings up "It stops at no lobby", which pushes
     the buttons down a row, so the next two land on Remove a car.
3. **On a tablet held upright, the close-up hides a quarter of the tower.**
   - Input: open the page at 768 × 1024.
   - Right: the whole view shows the whole tower, as it does at 1024 × 768.
   - Seen: the close-up covers the right half of every floor up to 88, under a sky that's mostly empty.
     Express C and Local E can't be seen or tapped, and the letters C, E and G are hidden. It can't be
     closed, and dragging doesn't move the tower until you zoom in. At 820 × 1180 it covers the
     24 columns on the right, up to floor 86, and at 960 × 1080, 14 of them, up to floor 60.

### For the owner to decide

- **Add a car and then Remove a car can move a bank.** In the empty shell, draw a local in column 63,
  from the street to 20, let it run, pause, and press both. It ends up in column 62, its 263 rides
  become 0, and its queue is dropped. Should the two presses cancel out?
- **Near a lobby, a click goes to the lobby,** which README.md doesn't say. In the whole view of Sky
  lobbies, Stops on Local D at floor 2 closes its street door, and puts 4,600 desks out of reach.
  Lobby at floor 48 removes the lobby at 50. A mouse is shown that first, but a tap isn't. Should a
  single click be drawn to a lobby, as the end of a drag is?
