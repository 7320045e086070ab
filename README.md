# A Tower Full of Elevators

A cutaway skyscraper with two hundred floors above the street and a desk for each of forty thousand
workers, who are simulated one by one. You draw its elevators. Every shaft takes four desks from each
floor of offices that it passes, so the more you build, the fewer people are left to carry.

Watch the morning rush, lunch and the evening go through it. Lobbies fill, windows light as people
sit down, and every car's height is woven into a banner in the sky, which holds about a day.

    stet run     # serves it at http://127.0.0.1:8080, for a browser that has WebGPU
    stet test    # needs Chromium for the tests of the page
    stet prove

## What you can do

- **Draw** locals and expresses by dragging up the tower, and drag wider for more cars. The price in
  desks is shown before you let go. Click a floor to make it a transfer lobby.
- **Choose the floors** that a bank serves, by painting its doors or picking a pattern on its card.
- **Raise or lower a local's top** from its card, a floor at a time.
- **Look closely.** Zoom in anywhere, or use the close-up to watch a lobby or follow one worker.
  People wear their floor's color, so you can see the dispatcher sorting them into cars.
- **Watch a day.** Start from one of four blueprints, skip to the next rush or replay the first
  morning, and read the report.
- **Compare designs.** Compare puts the present tower, the blueprints and your own designs on trial,
  and lists their figures and their worst floors. Keep, open, rename and delete designs there.
- **See where to build.** Switch on Color floors, and point at a floor or tap it.

A layout of your own that you leave for another joins the blueprints' menu. The browser keeps your
layouts and their trials, but not the undo history or the days' scores.

Press `?` for the keys. To draw with them, pick a tool by its number, and press Enter for a marker.

## Rules that the brief left open

- A local holds 20 people. An express holds 48 and is faster, but its doors are slow.
- Riders change cars only at lobbies, and a sky lobby takes the offices of two floors. They plan the
  route that's usually quickest, without knowing how busy it is today.
- Where several banks have doors at both floors of the next ride, the rider sets out for the one with
  the least sum of their walk to it and its best car's estimated delay at that moment. A tie goes to
  the earlier letter.
- They call when they get there, however the queues have changed, and even if a quicker route has been
  built. They choose again only if they find that a rebuild has ruled out that call: the bank is gone,
  it has no doors at one of the floors, or the ride no longer leads to their goal.
- A rider's call goes to every car that they can catch. That's each car of the bank that they're at,
  and any other with doors at both floors whose quoted wait is at least the walk to its bank.
- A walk to a bank is at the rider's own pace, to the place where they'd stand to call there. Moving
  between the cars of one bank takes no time. Waits and journeys count from the call.
- A rider is offered only the car that adds the least delay, of those that they can catch, even if
  another could come sooner. A car's estimate is for its first sweep that has room, and counts the
  rider's own time and the delay to all who are booked.
- Whoever has no desk, or no route to it, stays at home. Whoever has no route, or is quoted a wait
  of over twenty minutes for the car that they're offered, gives up and goes home by the stairs. If
  they're on their own floor and only wanted lunch or a visit, they go back to their desk.
- Only the quote is held to twenty minutes. Later calls can add stops ahead of a rider, who stays in
  the queue, so a real wait has no limit. A long queue is how a poor design should look.
- You can rebuild at any time. A demolished car first delivers those who are aboard, and its queue
  plans again, each from where they called. A new car doesn't wait for it to empty, even after an
  undo, so the two can share a column and pass through each other. Someone whose desk is built over
  goes home.
- While the clock is paused, only the last layout counts. Undoing a change then takes back all that
  it did, but once the clock has moved, whoever it has sent home stays there until tomorrow.
- Closing a bank's doors only stops new calls. Those who have booked are still picked up and let out
  at the closed floors. Likewise, someone who is booked to a lobby that's then removed goes there, and
  plans again from that floor.
- Unless the clock is paused, the hours from 20:00 to 7:30 go by quickly.

## Moving a local's top

- Each press moves the top by one floor, and is one step for Undo. A floor that the bank gains has a
  door, and its other doors and the lobbies stay as they are. It takes or gives back only the offices
  in the bank's columns on that floor.
- It can't be raised past floor 200, into another bank or out of the tower, or lowered to less than
  two floors. An express's top can't be moved.
- It's still the same bank, with its letter, its card and today's record, and its cars carry on with
  their riders and queues. That goes for Undo and Redo too.
- **The exception is whatever still needs the floor that's lost,** since a car in service can't leave
  its shaft, and a rider has to be let out where they asked.
  - A car that's at that floor, is leaving it, is bound for it or has a rider for it is demolished. It
    delivers those who are aboard, its queue plans again, and a new car starts from the bottom.
  - Any other car carries on, but those who were booked to or from that floor plan again. The car will
    then come sooner, so anyone who is still walking to it from another bank plans again too.
- Only the layout counts, and not how it was reached. So a local with the same letter and bottom floor,
  in one of the same columns, is the same bank even if it was redrawn during a pause or is another
  design's. A trial is the same whether its banks were drawn at their height or brought to it.

## The controls

- A tap on the tower does just what a click there does. It never presses the card that it opens.
- A click near a lobby goes to the lobby, and so does a tap or either end of a drag. Near is three
  floors at most, and fewer as you zoom in. So in the whole view, Stops on floor 2 can close a street door.
- Undo holds 100 steps.
- Add a car and then Remove a car can move a bank by a column. A car is added on the left if there's
  no room on the right, and is always removed from the right.
- A card's buttons stay where they are while it's open, whatever its warning and its stops say.
- In every window from 360 by 640 up, held either way, the close-up covers none of the tower in the
  whole view. It gets narrower where there's little sky beside the tower.
- In those windows, every button of a card is in reach, and the toolbox can be used while it's open.
  In a small one the card scrolls, and lies over the close-up.

## Trials and kept designs

- A trial runs a layout's day 1 unseen, until midnight, and counts as the report does. Its 95% wait
  is the fewest seconds that at least 95% of waits don't exceed. A time with nothing to measure is a
  dash.
- Trials run one at a time, the present tower's first. Those that Compare has started go on after
  it's closed. One is dropped when its layout is no longer the tower's, a blueprint's or a design's.
- Towers with the same lobbies, and the same banks with the same letters and stops, are one layout with
  one trial, however they were reached. A change that leaves the same layout isn't a step for Undo.
- A result belongs to one layout. Results are saved apart from the designs, and take none of their
  room. One that can't be read is worked out again. A reload forgets those that only the undo history
  could have led back to.
- A design is beaten if another is at least as good in getting people to desks, giving up and mean
  journey, and better in one. Times compare in whole seconds, and a dash is worst. The one that's
  named is the first in the Blueprints menu that beats it, or failing that, the present tower.
- Each journey and each giving up counts to the floor of that worker's desk. The worst floors are
  those where most gave up, then those with the longest mean journey, then the lower. A dash is worst
  here too. Floors from which nobody came in are left out, and aren't colored.
- The floors' colors are on one fixed scale, and white stripes mark those where anyone gave up. The
  switch is off when the page opens.
- A name has 1 to 40 characters once trimmed, and differs from every other design's and blueprint's,
  ignoring case. Characters are counted as they're seen, so an accented letter or an emoji is one.
- A name can look blank, as a lone zero-width space does, or look like another, as "Sky lobbies" does
  with two spaces in it.
- A layout that you leave is set aside as "Your design N", with the lowest free number, unless a
  blueprint or a kept design already holds it. Designs that were saved without names are numbered in
  their order.
- One damaged design makes all of them unreadable. The page says so, and the next design that's kept or
  set aside replaces them.
- A layout that you leave can be lost when the browser's storage is full. The page says that it couldn't
  save, but still opens the other layout, and the one that you left is gone after a reload.
- Floor numbers and bank letters never overlap. A letter that has no room on its bank is left out
  until you zoom in.

## The rules that it keeps

These are proved, for any layout and any riders. They don't rule out a crash or a hang, except where
the table says so. Only the last is about the page itself: what the page shows and saves is only tested.

| Proved | Where, in site/src/rules |
|-|-|
| No car holds more than its capacity, or is booked for more. | car.stet, lift.stet |
| No car moves away from a passenger's floor, or past it, so it never reverses with someone who needs to go onward. Each move brings it nearer to its next stop. | car.stet |
| A car stays in its shaft, and moves only with its doors shut. People pass only while it's standing at a floor with its doors fully open. | lift.stet |
| A rider is taken on at the floor that they called from, and let out at the one that they asked for. A car never refuses someone who is booked, and letting people in or out never crashes. | lift.stet |
| Each rider is booked on the car whose estimate of added delay is least, among all that they can catch. A rider who calls is turned away just when there's no such car, or its quoted wait is over twenty minutes. | dispatcher.stet, roll.stet, traffic.stet |
| Nobody boards a car sooner after their call than they could have walked to its bank, as it stood when they called. A walk is timed at the rider's own pace, rounded up to a second. A later call never brings a planned pickup forward. | roll.stet, lift.stet, itinerary.stet, worker.stet |
| When a rider chooses among banks, it's the one with the least walk plus delay, or in a tie the earlier letter. They call from their place at a bank that has doors at both floors, and are always offered a car if it has one in service. | dispatcher.stet, traffic.stet |
| An estimate is for the car's first sweep with room. Its delay is exactly what the booking adds to the sum of the planned times of arrival, and its wait is the planned time until the doors open for the rider. A plan's flights take as long as the car's real ones. | itinerary.stet, lift.stet, car.stet |
| Nobody is lost or counted twice. Whoever is counted as riding is in exactly one car, and whoever is counted as waiting is in exactly one queue. Everyone else is in neither, and has one time at which they'll next act. | roll.stet |
| The number who have come in, less the number who have gone out, is the number inside. The count for each activity is right too. | census.stet |
| A rider's next ride is in a bank that has doors at both floors. It's called from the floor that they're on, and goes to their goal's floor or to a lobby. | routes.stet, traffic.stet |
| A new bank takes just the offices in its bays and on its new lobbies' floors, wherever it stops. Narrowing or demolishing it gives back its bays, unless a lobby has them. | layout.stet |
| A top can be raised just when the next floor is in the tower, is wide enough and has no bank in the way, and lowered just when two floors would be left. That takes or gives back just the offices in its columns on that floor. A floor that's gained has a door, and the other doors, the lobbies and the other banks stay. | layout.stet, alterations.stet |
| Drawing a local and then moving its top, with no other change in between, gives the very layout that drawing it at that height does. | alterations.stet |
| Towers with the same lobbies, and the same banks with the same letters, shafts and stops, are equal layouts, however they were reached. A saved layout that's read has just the lobbies and banks that were saved, with their stops. | layout.stet |
| The count of desks that prices come from is four for each office that's left, and the ledger's lost desks are exactly the rest of the 40,000. | layout.stet, building.stet |
| Banks never overlap, or stick out of the tower. | layout.stet |
| After a rebuild, each shaft has one car in service, and no car in service is anywhere else. Only a demolished car can share a shaft, and it takes no calls. A car whose shaft remains keeps its place, its riders and its bookings, whichever doors are closed and however far a local's top is raised. A car that carries on under a lowered top loses just the bookings that "Moving a local's top" says. Which cars carry on under a lowered top is only tested. | roll.stet, lift.stet |
| A day's journeys, their seconds and its givings up are the sums of the floors'. Counting one changes only the floor of that worker's desk. | score.stet |
| Of the waits that were recorded, the longest is right, and the 95% wait is the fewest seconds that at least 95% don't exceed. Each is a dash just when there were none. Timing the waits, and copying these figures to a trial's result, are only tested. | tally.stet, score.stet |
| One design beats another just when it's worse in none of the three figures, and doesn't tie in all. Whenever a design is beaten, one that beats it is found. | outcome.stet, lineup.stet |
| The worst floors are five of a trial's floors, or as many as it has. They're in order, and none that's left out is worse. | outcome.stet |
| A design can be kept just when its trimmed name has 1 to 40 characters, and is no other design's or blueprint's, ignoring case. No rename breaks that. Keeping, renaming or deleting one changes no other, and a layout that's set aside is then on offer. | designs.stet |
| Deleting a design always follows a confirmation. | ../app.stet |

These are only tested:

- That a trial gives what watching day 1 does, on blueprints that are altered at random, and leaves the
  watched tower alone. It runs the same rules on traffic of its own, in a worker that has only a copy
  of the layout.
- That Compare shows the same figures for a raised bank and a redrawn one, and that a design which was
  saved with its banks in another order opens, and is tried again.
- That the card's buttons move a top, one Undo each, by keyboard and on a phone, and that the bank
  keeps its card and its record.
- That a tap does what a click does, that a card's buttons stay put and are in reach, and that the
  close-up is clear of the tower. These run in Chromium, in a sample of windows, with touch emulated.
- That the traffic counts each journey and giving up once, for the right worker, and that the floors
  still add up without those from which nobody came in.
- That the page shows each layout's own result, also after a reload or a change in mid-trial, and
  that designs are saved, are read from the old page's format and get the lowest free number.
- That floor numbers and bank letters are apart and on what they name, and that the plus key keeps
  the tower in view.
- That a plan comes true. Every car's quoted wait and delay are compared with what really follows when
  nobody else calls, with locals and expresses of several banks competing over the whole height.
- That every ride ends, that like destinations share a car, and that everyone gets home. Whole days
  are run for this, including ones where the tower is overloaded or rebuilt at random.
- That riders walk to the bank that they chose and call there, and choose again just when a rebuild
  rules that out. Each blueprint's first day is also held to its known waits and journeys.
- That people stay on their floor while they wait, pass the turnstiles only at the street, and leave
  a desk that's built over. That the cars are rebuilt whenever the layout changes, and that only a
  pause's last layout counts.
- That a route is the quickest, and is found if there is one, which decides whose desk is in reach.
  Routes are compared with a slow search, on small towers.
- That the price on the screen is the change in the ledger, and the means of waits and journeys.
- That a layout which the menu replaces can be had back, that a bank's card and record stay with that
  bank, that the keys can make any stroke, and that the ledger fits a window that's 720 high.
- What's drawn: app.tests looks in the picture for the sky, windows, lobbies, shafts, gangways, cars,
  people, the floors' colors and the weave. That's on Chromium's software GPU, and the page hasn't
  been tried on a real one.

These are checked as it runs:

- A saved layout isn't read if its banks overlap, stick out or share a number, or if it has the street
  as a sky lobby. The page then starts from the first blueprint, and says that the saved tower couldn't
  be read. It says the same of the designs that were set aside.
- A saved result is used only if it matches its checksum, which covers its layout, its figures and the
  `edition` in rules/trial.stet. Raise that whenever a change to the rules alters a first day.
- A worker starts something new only when their time to act has come, and it takes less than a day.
  Otherwise the simulation stops with an error.

## The code

It's all in site/src.

- **rules/** is the simulation, in whole numbers. Start with traffic.stet, and then itinerary.stet.
  Its lemmas are in rules/proofs/.
- **picture/** draws it. painter.stet has the order, and each kind of thing has a file of its own.
- **page/** has the controls. engine.stet is the loop that runs the watched tower, and trials.stet
  runs the unseen ones.

The page uses Stet's look, dialog, menus, toasts, tooltips, shortcuts, icons, data_table, gestures and
undo. It leaves out extra/zoomable, which scales markup, since here the shaders redraw the tower at
each scale. It also leaves out widgets/range_slider, since a bank's stops needn't be one range.
