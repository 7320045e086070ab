# A Tower Full of Elevators

This is a web page for armchair architects. It shows a cutaway skyscraper with two hundred floors
above the street and a desk for each of forty thousand workers, who are simulated one by one. You
draw its elevators, and watch the morning rush, lunch and the evening go through them. Every shaft
takes four desks from each floor of offices that it passes, so the more you build, the fewer people
are left to carry.

The page and this file use a few words of their own.

- A **bank** is a row of shafts side by side, with one car in each, that all serve the same floors.
  Each bank has a letter.
- A **sky lobby** is an upper floor where riders can change cars, as they can in the street's lobby.
  It takes the offices of two floors.
- A **local** is a bank whose cars hold 20 people. A new one stops at every floor.
- An **express** is a bank whose cars hold 48 people and are faster, but have slow doors. A new one
  gets a lobby at each end, and stops only at lobbies.
- A **layout** is a tower's banks and lobbies. A **blueprint** is one of the four layouts that come
  with the page, and a **design** is one that you've kept.
- A **trial** runs a layout's first day unseen, until midnight, to find out how well it does.

## Running it

    stet run     # serves the page at http://127.0.0.1:8080, for a browser that has WebGPU
    stet test    # runs the tests, and needs Chromium for those of the page
    stet prove   # proves the claims

## An example

This draws one bank with the keys, and puts it on trial.

1. Open the **Blueprints** menu, and choose **Empty shell**.
2. Press `2` for the Local tool, and `Enter` to bring out a marker at the street.
3. Press `Enter` to begin the bank, `Shift+Up` twice, and `Right` twice. A note says "3 cars from the
   street to 20: takes 240 desks".
4. Press `Enter` to build it, and then click **Compare**.

When the trials are over, the table's first row reads:

| Design | Got to a desk | Gave up | Mean wait | 95% wait | Longest wait | Mean journey |
|-|-|-|-|-|-|-|
| Present tower | 4,664 | 216 | 4m 34s | 19m 04s | 20m 01s | 5m 09s |

The bank reaches 4,880 desks, but three cars are too few for them, so 216 of those workers gave up. A
wait is for one car, and a journey runs from the first call to the last floor. The row also says
"Beaten by Sky lobbies", since that blueprint gets more people to their desks, and sooner.

## What else you can do

- You can draw a bank by dragging up the tower, and wider for more cars. Its price shows before you let
  go. The Lobby tool makes a sky lobby, and the Stops tool opens and closes a bank's doors.
- The Look tool opens a bank's **card**, where you can change its cars, its stops or a local's top.
- You can zoom in anywhere, or use the **close-up** to watch a lobby or follow one worker. People
  wear their floor's color, so you can see them being sorted into cars.
- Every car's height is woven into a banner in the sky, which holds about a day. The **ledger** counts
  desks and people, and Report lists each day and bank. You can skip ahead, or replay the first morning.
- Compare also lists each layout's worst floors, and lets you keep, open, rename and delete designs.
- To see where to build, switch on Color floors, and point at a floor or tap it.
- Pressing `?` lists the keys.

## The rules

### Riders

- Riders change cars only at lobbies. They plan the route that's usually quickest, without knowing
  how busy it is today.
- Where several banks have doors at both floors of the next ride, the rider sets out for the one with
  the least sum of their walk to it and its best car's estimated delay at that moment. A tie goes to
  the earlier letter.
- A walk to a bank is at the rider's own pace, to the place where they'd stand to call there. Moving
  between the cars of one bank takes no time. Waits and journeys count from the call.
- They call when they get there, however the queues have changed, and even if a quicker route has been
  built. They choose again only if they find that a rebuild has ruled out that call, because the bank
  is gone, it has no doors at one of the floors, or the ride no longer leads to their goal.
- A call goes to every car that the rider can catch. That's each car of the bank that they're at, and
  any other with doors at both floors whose quoted wait is at least the walk to its bank.
- Of those cars, they're offered only the one that adds the least delay, even if another could come
  sooner. A car's estimate is for its first sweep that has room, and counts the rider's own time and
  the delay to all who are booked.
- Whoever has no desk, or no route to it, stays at home. Whoever is inside and has no route, or is
  quoted a wait of over twenty minutes for the car that they're offered, gives up and goes home by
  the stairs. If they're on their own floor and only wanted lunch or a visit, they go back to their
  desk.
- Only the quote is held to twenty minutes. Later calls can add stops ahead of a rider, who stays in
  the queue, so a real wait has no limit. A long queue is how a poor design should look.
- People stay on their floor while they wait, and enter and leave the tower only at the street.
- Unless the clock is paused, the hours from 20:00 to 7:30 go by quickly.

### Rebuilding

- You can rebuild at any time. A change costs just the desks that its price says, and someone whose
  desk is built over goes home.
- A card and a day's record stay with their bank, and don't pass to another that takes its letter.
- A demolished car first delivers those who are aboard, and its queue plans again, each from where
  they called. A new car doesn't wait for it to empty, even after an Undo, so the two can share a
  column and pass through each other.
- Closing a bank's doors only stops new calls. Those who have booked are still picked up and let out
  at the closed floors. Likewise, someone who is booked to a lobby that's then removed goes there, and
  plans again from that floor.
- While the clock is paused, only the last layout counts. Undoing a change then takes back all that
  it did, but once the clock has moved, whoever it has sent home stays there until tomorrow.
- Add a car and then Remove a car can move a bank by a column, if the new car had to go on the left.

### Moving a local's top

- Each press moves the top by one floor, and is one step for Undo. A floor that the bank gains has a
  door, and its other doors and the lobbies stay as they are. It takes or gives back only the offices
  in the bank's columns on that floor.
- The top can't be raised past floor 200, into another bank or out of the tower, or lowered to leave
  less than two floors. An express's top can't be moved.
- It's still the same bank, with its letter, its card and today's record, and its cars carry on with
  their riders and queues. That goes for Undo and Redo too.
- The exception is whatever still needs a floor that's lost, since a car in service can't leave its
  shaft, and a rider has to be let out where they asked.
  - A car that's at that floor, is leaving it, is bound for it or has a rider for it is demolished,
    and a new car starts from the bottom.
  - Any other car carries on, but those who were booked to or from that floor plan again. The car will
    then come sooner, so anyone who is still walking to it from another bank plans again too.

### A tower is the same however it was reached

- Towers with the same lobbies, and the same banks with the same letters and stops, are one layout with
  one trial. It makes no difference whether a bank was drawn at its height or brought to it.
- A change that leaves the same layout isn't a step for Undo.
- A local with the same letter and bottom floor, in one of the same columns, is the same bank, even if
  it was redrawn during a pause or is another design's.

### Trials

- A trial counts as Report does. Its 95% wait is the fewest seconds that at least 95% of waits don't
  exceed. A time with nothing to measure is a dash.
- Trials run one at a time, and the present tower's is first. Those that Compare has started go on
  after it's closed. One is dropped when its layout is no longer the tower's, a blueprint's or a
  design's.
- A design is beaten if another is at least as good in getting people to desks, giving up and mean
  journey, and better in one. Times compare in whole seconds, and a dash is worst. Compare names the
  first in the Blueprints menu that beats it, or failing that, the present tower.
- Each journey and each giving up counts to the floor of that worker's desk. The worst floors are
  those where most gave up, then those with the longest mean journey, and then the lower ones. A dash
  is worst here too. Floors from which nobody came in are left out, and aren't colored.
- The floors' colors are on one fixed scale, and white stripes mark those where anyone gave up. The
  switch is off when the page opens.

### What the browser keeps

- The browser keeps the present layout, your designs and the results of their trials. It doesn't keep
  the undo history or the days' scores.
- A design's name has 1 to 40 characters once it's trimmed, and differs from every other design's and
  blueprint's, ignoring case. Characters are counted as they're seen, so an accented letter or an emoji
  is one.
- A name can look blank, as a lone zero-width space does. It can also look like another, as "Sky
  lobbies" does with two spaces in it.
- A layout that you leave for another is set aside in the Blueprints menu as "Your design N", with the
  lowest free number, unless a blueprint or a design already holds it. Designs that were saved without
  names are numbered in their order.
- If the browser's storage is full, the page says that it couldn't save, but still opens the other
  layout. The one that you left is then gone after a reload.
- A saved layout is damaged if its banks overlap, stick out or share a number, or if it has the street
  as a sky lobby. If the present layout can't be read, the page says so, and starts from the first
  blueprint.
- One damaged design makes all of them unreadable. The page says so, and the next design that's kept or
  set aside replaces them.
- A result belongs to one layout. Results are saved apart from the designs, and take none of their
  room. One that can't be read, or is from earlier rules, is worked out again. A reload forgets those
  that only the undo history could have led back to.

### The controls

- A tap on the tower does just what a click there does. It never presses the card that it opens.
- A click near a lobby goes to the lobby, and so does either end of a drag. Near is three floors at
  most, and fewer as you zoom in. So in the whole view, Stops on floor 2 can close a street door.
- The keys can make any stroke that the pointer can, and the plus key keeps the tower in view.
- Undo holds 100 steps.
- A card's buttons stay where they are while it's open, whatever its warning and its stops say.
- In every window from 360 by 640 up, held either way, the close-up covers none of the tower in the
  whole view. It gets narrower where there's little sky beside the tower.
- In those windows, every button of a card is in reach, and the toolbox can be used while it's open.
  In a small one the card scrolls, and lies over the close-up.
- The ledger fits a window that's 720 high only with a mouse, since a touch screen has taller buttons.
- Floor numbers and bank letters are on what they name, and never overlap. A letter that has no room
  on its bank is left out until you zoom in.

## What is proved

These hold for any layout and any riders. They don't rule out a crash or a hang, except where the
table says so. Only the last is about the page itself, and what the page shows and saves is only tested.

| What is proved | Where, in site/src/rules |
|-|-|
| No car holds more than its capacity, or is booked for more. | car.stet, lift.stet |
| No car moves away from a passenger's floor, or past it, so it never reverses with someone who needs to go onward. Each move brings it nearer to its next stop. | car.stet |
| A car stays in its shaft, and moves only with its doors shut. People pass only while it's standing at a floor with its doors fully open. | lift.stet |
| A rider is taken on at the floor that they called from, and let out at the one that they asked for. A car never refuses someone who is booked, and letting people in or out never crashes. | lift.stet |
| A rider's next ride is in a bank that has doors at both floors. It's called from the floor that they're on, and goes to their goal's floor or to a lobby. | routes.stet, traffic.stet |
| A rider chooses among banks as "Riders" says. They call from their place at a bank that has doors at both floors, and are always offered a car if it has one in service. | dispatcher.stet, traffic.stet |
| A rider is booked on the car with the least estimated delay, of those that they can catch. They're turned away just when there's none, or its quoted wait is over twenty minutes. | dispatcher.stet, roll.stet, traffic.stet |
| Nobody boards a car sooner after their call than they could have walked to its bank, as it stood when they called. A walk is timed at the rider's own pace, rounded up to a second. A later call never brings a planned pickup forward. | roll.stet, lift.stet, itinerary.stet, worker.stet |
| An estimate is for the car's first sweep with room. Its delay is exactly what the booking adds to the sum of the planned times of arrival, and its wait is the planned time until the doors open for the rider. A plan's flights take as long as the car's real ones. | itinerary.stet, lift.stet, car.stet |
| Nobody is lost or counted twice. Whoever is counted as riding is in exactly one car, and whoever is counted as waiting is in exactly one queue. Everyone else is in neither, and has one time at which they'll next act. | roll.stet |
| The number who have come in, less the number who have gone out, is the number inside. The count for each activity is right too. | census.stet |
| Banks never overlap, or stick out of the tower. | layout.stet |
| A new bank takes just the offices in its shafts and on its new lobbies' floors, wherever it stops. Narrowing or demolishing it gives back those in its shafts, unless a lobby has them. | layout.stet |
| The count of desks that prices come from is four for each office that's left, and the ledger's lost desks are exactly the rest of the 40,000. | layout.stet, building.stet |
| A local's top can be moved just when "Moving a local's top" allows it. The offices, doors and lobbies are then as it says, and the other banks stay as they are. | layout.stet, alterations.stet |
| Towers that match in their lobbies, letters, shafts and stops are equal layouts. Drawing a local and then moving its top, with no other change in between, gives the very layout that drawing it at that height does. | layout.stet, alterations.stet |
| A saved layout that's read has just the lobbies and banks that were saved, with their stops. | saved_layout.stet, bank.stet |
| After a rebuild, each shaft has one car in service, and no car in service is anywhere else. Only a demolished car can share a shaft, and it takes no calls. A car whose shaft remains keeps its place, its riders and its bookings, whichever doors are closed and however far a local's top is raised. A car that carries on under a lowered top loses just the bookings that "Moving a local's top" says. Which cars carry on there is only tested. | roll.stet, lift.stet |
| A day's journeys, their seconds and its givings up are the sums of the floors'. Counting one changes only the floor of that worker's desk. | score.stet |
| The longest wait and the 95% wait are right for the waits that were recorded, and each is a dash just when there were none. Timing the waits, and copying these figures to a trial's result, are only tested. | tally.stet, score.stet |
| One design beats another just when "Trials" says so. Whenever a design is beaten, one that beats it is found. | outcome.stet, lineup.stet |
| The worst floors are five of a trial's floors, or as many as it has. They're in order, and none that's left out is worse. | outcome.stet |
| A design can be kept just when its name has the right length and isn't taken, and no rename breaks that. Keeping, renaming or deleting one changes no other, and a layout that's set aside is then on offer. | designs.stet |
| Deleting a design always follows a confirmation. | ../app.stet |

## What is only tested

The other rules are only tested, in these ways.

- Every car's quoted wait and delay are compared with what really follows when nobody else calls.
- Routes are compared with a slow search on small towers, to see that each is the quickest and is found
  if there is one. That decides whose desk is in reach.
- Whole days are run, some with the tower overloaded or rebuilt at random. They check that every ride
  ends, that like destinations share a car, that people are where they're counted, and that everyone
  gets home. They also check where riders call, and how waits and journeys are counted and averaged.
  Each blueprint's first day is held to its known figures.
- A trial is compared with watching day 1, and has to leave the watched tower alone.
- Page tests follow the example above, and cover the controls, the card, the prices, Compare and what's
  saved, including what earlier versions saved. They run in Chromium, in a sample of windows, with
  touch emulated.
- Other tests look in the picture for the tower, its cars and people, the floors' colors and the
  banner. That's on Chromium's software GPU, and the page hasn't been tried on a real one.

Three things are checked as the page runs.

- Each saved layout is checked for damage as it's read.
- A saved result is used only if it matches its checksum, which covers its layout, its figures and the
  `edition` in rules/trial.stet. Raise that whenever a change to the rules alters a first day.
- A worker starts something new only when their time to act has come, and it takes less than a day.
  Otherwise the simulation stops with an error.

## The code

The code is in site/src, and the styles are in site/style.css. In the code, the close-up is called the
**lens**, and a bank's card is called the **inspector**.

- **rules/** is the simulation, in whole numbers. Start with traffic.stet, and then itinerary.stet.
  bank.stet says when a bank is still the same one, and the lemmas are in rules/proofs/.
- **picture/** draws it. painter.stet has the order, and each kind of thing has a file of its own.
- **page/** has the controls.
  - engine.stet is the loop that runs the watched tower, and trials.stet runs the unseen ones.
  - board.stet holds the layout, and makes each change that a tool or a card asks for.
  - stage.stet is the main canvas, and aim.stet has what the pointer or the marker is doing on it.
  - frame.stet has the measurements of the panel and the bars, and hands them to the style sheet.

A file's tests are beside it. They share the helpers in visitor.tests, standings.tests,
rules/samples.tests and rules/tinkering.tests.

The page uses Stet's look, dialog, menus, toasts, tooltips, shortcuts, icons, data_table, gestures and
undo. It leaves out extra/zoomable, which scales markup, since here the shaders redraw the tower at
each scale. It also leaves out widgets/range_slider, since a bank's stops needn't be one range.
