# Away Match Carpools

Sorts supporters into cars for an away game. It plans the trips out and home separately, so that
those who stay on and those who must hurry all get back, and it shares out the driving over the
season. It runs in the browser with no server, and keeps the club there.

It's written in Stet, whose pages are experimental, and has only been tried in Chromium.

    stet run --watch    # serves it at http://127.0.0.1:8080
    stet test           # runs the tests
    stet prove          # proves the claims
    stet release        # writes the site to site/dist

## Using it

It opens on an invented club of forty. **Start your own club** clears that.

1. Fill in **Match details**, and drag the road out of town to where you'll leave the map.
2. Press **Add supporters**, and click where each adult lives. Enter their times, car and children.
3. Press **Plan cars**. Anyone who can't be seated is listed, with the reason. **Play** shows the
   cars making their rounds, and a click on a passenger moves them to another car by hand.
4. **Pin** the cars that are settled. When a driver **Cancels**, press **Replan**.
5. **Copy message** gives a car's times, addresses and fuel shares. The page marks a message that
   has changed since you copied it.
6. Afterward, **Finish this match** under Season counts the drives.

Changes to the club can be undone, and **Club** saves it all to a file.

## The rules

The page draws every car and message from a `Plan`, which is rebuilt from the saved bookings after
each change. A booking that would break a rule is left out, whether it came from the planner, a move
by hand or a damaged file.

**Proved, for every plan**

- Nobody gets a ride out without a ride home, unless they asked for one way. Whoever is in any car
  has exactly one place on each trip that they asked for, and none on the other.
- No car carries more adults and children than it has seats.
- Children travel with their named adult. They're part of that adult's record, and a plan holds only
  whole records from the club's list, so it has no way to part them.
- Each car's fuel shares add up exactly to its cost. None is negative, and each is within a cent of
  its part of the seats taken. Working out the cost, and counting who took which seats, are only
  tested.
- A car goes only if it's offered, and makes just the trips that its driver makes.
- No car's detour is over its driver's limit, nobody is collected before they're ready, and nobody
  leaves the ground outside their own times. Working out the distances and times is only tested.
- Anyone who's coming and has no seat is on the list of those waiting.

An empty plan would keep all of those rules, and no proof says what the page draws. So these are
**only tested**:

- The planner seats people well. It's a search that can miss the best plan. On random clubs of six
  it's compared with every possible plan, and seats as many.
- It favors those who have driven less. It prefers to leave people where they are, though a
  cancellation can change any car that isn't pinned.
- A replan takes nobody out of a pinned car, and adds only those whose places it was keeping.
- Each car's stops are in the shortest order that keeps to everyone's times.
- The cards, map, tables and messages show the plan's own figures.

## Where the brief was silent

- **Distances** are straight lines on the sketch, at 36 km/h with two minutes a stop, so times are
  estimates. Every car leaves the map by one road, whose length and time you enter. A detour is
  counted for each trip.
- **A child** is collected at their adult's home, and makes the same trips. If the adult drops out,
  the child does too, and the page asks you to choose another adult.
- **A supporter's form** can't be saved, or remove them, once their details have changed in another
  tab. That could lose a child, or give one two adults.
- **The planner** first seats as many people as it can. Then it weighs each car as 200 km of
  driving, and adds 40 km for each time that its driver has driven more than the one who has driven
  least. So the only driver in a far village may still drive every week.
- **A drive** is counted only for a driver who took another adult.
- **A pin** stops the planner, but not your own edits. Someone in a pinned car who loses their other
  ride is taken off both trips, and the pinned car keeps their place.
- **Fuel** is split by seats, over both trips. The driver pays a share, and adults pay for their
  children.
- **A car** has up to nine seats, and leaves the ground as soon as everyone in it is willing.
- **Leaving times** move with full time. Finishing a match puts one-way trips back to both ways,
  and canceled cars back on offer.

## The code

In site/src, rules/ has no vars or views. Start at `plan.stet`, `ride.stet` and `fuel.stet`, which
have the claims, and `planner/`, which only proposes. `state.stet` keeps the club, and views/ draws
it.

It uses Stet's look, data tables, zoomable frame, dragging, undo, dialogs, menus, tabs, toasts,
tooltips, shortcuts, icons and file button. These parts were left:

- extra/sortable's lists, since the stops' order is worked out, and a move has to settle both trips
  at once.
- extra/panes, since the map has a fixed shape and the page scrolls as one.
- widgets/combobox, since each child needs a row with their adult and whether they're coming, and
  the lists to pick from are short.
