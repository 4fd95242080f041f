# Away Match Carpools

Sorts supporters into cars for an away game. It plans the trips out and home separately, so that
those who stay on and those who must hurry all get back, and it shares out the driving over the
season. It runs in the browser with no server, and keeps the club there.

It's written in Stet, whose pages are experimental, and has only been tried in Chromium.

    stet run --watch    # serves it at http://127.0.0.1:8080
    stet test           # runs the tests, and with --scripts, one that needs Python
    stet prove          # proves the claims
    stet release        # writes the site to site/dist

## Using it

It opens on an invented club of forty. **Start your own club** clears that.

1. Fill in **Match details**, and drag the road out of town to where you'll leave the map.
2. Press **Add supporters**, and click where each adult lives. Enter their times, car and children.
3. Press **Plan cars**. Anyone who can't be seated is listed, with the reason. **Play** shows the
   cars making their rounds, and a click on a passenger moves them to another car by hand.
4. **Pin** the cars that are settled. When a driver **Cancels**, press **Replan**.
5. **Copy message** gives a car's times, addresses and fuel shares. The page marks a message that
   has changed since you copied it, with that button or whole from **Read**. If people pay in cash,
   choose a step for **Round fuel shares** under Club.
6. Once the messages have gone, press **Everyone's been told**. From then on, **To tell** lists
   whoever a change affects, each with a note to copy. If a driver cancels late, **Cover** looks for
   seats with the fewest people to tell, and shows you before it changes anything.
7. Afterward, **Finish this match** under Season counts the drives, and marks everyone as coming
   again, apart from those who are away until further notice.

Changes to the club can be undone, and **Club** saves it all to a file.

## The rules

A booking says which car an adult is to take on each trip. After each change, the page rebuilds its
plan from the saved bookings, and draws every car and message from that. A booking that would break
a rule is left out, whether it came from the planner, a move by hand or a damaged file.

**Proved, for every plan**

- Nobody gets a ride out without a ride home, unless they asked for one way. Whoever is in any car
  has exactly one place on each trip that they asked for, and none on the other.
- No car carries more adults and children than it has seats.
- Children travel with their named adult. They're part of that adult's record, and a plan holds only
  whole records from the club's list, so it has no way to part them. If the adult goes one way, so
  does the child.
- A car goes only if it's offered, and makes just the trips that its driver makes.
- A car's distance, detour and times are those of its route, worked out from the homes on the map.
  No detour is over its driver's limit, nobody is collected before they're ready, and nobody leaves
  the ground outside their own times.
- Each trip is put together in the shortest order that keeps to everyone's times.
- A booking that breaks none of those rules is accepted. Nobody is left out whose booking could be
  added to the finished plan, and nobody is put in a car that they weren't booked in. Which bookings
  are made, and which are saved after an edit, is only tested.
- A car's fuel costs its driver's rate over its distance, to the nearest cent, and the shares add up
  exactly to that. Each adult who rode has exactly one share, and nobody else has one. None is
  negative. At Exact, each is within a cent of their part: the cost split by the seats that they
  and their children took.
- With a step chosen, every passenger pays a whole number of steps, less than one step from their
  part. Passengers who took as many seats in the same car pay the same.
- That's the nearest step, and a half goes up. A share is held at the step below only if raising it,
  along with all who took as many seats, would give the driver a profit. Who goes up first in such a
  car is only tested, as is using the step that you chose.
- Anyone who's coming and has no seat is on the list of those waiting.
- **Not coming** names just the adults who are missing this match, and the children who stay home
  while their adult comes. **Away until further notice** names just the adults who are away.
- Anyone who was told of a seat, is coming, and isn't under To tell, has the cars that they were
  told, no earlier and at most ten minutes later. If they were told of no seat on a trip, they have
  none.
- A driver who isn't under To tell was told of every adult whom they carry, and of each one's present
  address if the record has addresses. If it has pickup times, they're due at each door no earlier
  than in the plan that they were told of, and at most ten minutes later.
- A driver who isn't under To tell, and keeps to the times that they were told, never leaves the
  ground or calls at a door before a passenger can go. For a record with no pickup times, that
  covers just leaving the ground.
- These rules about To tell trust the record of what was told. Keeping that record, and finding the
  right one for a match, are only tested. So is who else is listed.

**Proved, for edits**

- No edit loses or doubles a child. Saving a supporter's form puts each child on it with the adult
  that it names, and leaves the other adults' children alone. Removing a supporter takes only the
  children whom their form opened with. Planning, covers, pins, cancellations, moves and changes to
  the match or the season keep every child with their adult.
- That leaves out Undo, Redo and opening another club, which replace the whole club and are only
  tested. So are the form's own fields and buttons, that a good form is accepted, and that a newcomer
  is never mistaken for an adult who was removed.
- Applying a replan's answer leaves alone a club that differs from the one that was searched. That the
  page saves it that way, and has heard of another window's save by then, is only tested.
- A move by hand is refused only if it breaks a rule. Which cars its dialog offers, that the person
  ends up in those that you chose, and that nobody else moves, are only tested.
- Finishing a match adds one drive, up to 999, for each driver who took another adult, and for
  nobody else. Afterward, every adult who isn't away until further notice is coming both ways, with
  all their children, and those who are away still are.

The proofs are about calls that return, so they don't rule out a panic. They stop at the figures:
none says what the page draws, or what a message says.

**Checked on every replan**

- A pinned car still goes and stays pinned. It loses nobody, and gains only those whose places it
  was keeping. The check is proved to be right, but the planner isn't proved to pass it. If it ever
  didn't, the page would report a fault and keep the plan that it had.

**Checked on every cover**

- Everyone who had a seat still has one, everyone who was driving still is, and pinned cars stay
  pinned. Unless **Change pinned cars too** is on, they also pass a replan's check. Again, the check
  is proved and the search isn't, so a slip would be reported as a fault, with nothing to accept.

**Only tested**

- The planner seats people well. It's a search that can miss the best plan. On random clubs of six
  it's compared with every possible plan, and seats as many. After a cancellation in clubs of seven
  or eight, with pins and kept places, it's compared with every plan that those allow.
- It favors those who have driven less. Other things being equal, it leaves people where they are.
- A pinned car keeps the place of someone who has lost their other ride, and has room for all whose
  places it keeps. A replan ends that only by asking them to drive, and only to seat more people.
  That's judged by the same search, so in a big club it may miss a way to do without them.
- Cover finds a good plan. In clubs of seven or eight it's compared with every plan that the pins
  allow, and seats as many with as few to tell. In a bigger club it can list someone needlessly or,
  more rarely, miss a seat. For forty people it takes about a second on a desktop computer.
- Accepting a cover gives the seats and the list to tell that it showed, and one Undo takes it back.
- To tell lists just the right people, compared with a separate model after random edits. Its
  entries and notes say the right things, and it stays off the printout, as Cover does.
- Each car's whole message is right. It's compared with a separate model, which works out the times
  and shares for itself, for random clubs and for what each of the sample's cars copies.
- The step that's chosen is the one that's used, and lasts through a reload, a file and a finished
  match. Choosing it can be undone, and moves and lists nobody.
- The cards, map and tables show the plan's own figures, and Cars names who isn't coming and who's
  away. A printout has each car's fuel shares, and none of the map's controls.
- The reasons for waiting are true. They're compared with what moves by hand and a replan could do.
- A match that begins by finishing another has nothing told and nothing copied. The marks on copied
  messages, and To tell, are right through Undo, Redo, files, finished matches and other clubs.
- No form saves over another tab's work. Nor does Replan or Cover, if that was saved during the
  search. A script tries Replan in two real windows.
- A drag on the map only moves the thing, and the next click or tap opens it.

## Fuel in round coins

- **Round fuel shares**, under Club, is Exact or a step of 0.10, 0.50 or 1.00 in the club's currency.
  It's kept with the club and in its file, and lasts from match to match. New clubs, and those saved
  before there was a choice, are at Exact. The rest of these rules are for when a step is chosen.
- **A passenger's part** is the car's cost, as its card shows it, split by seats and not rounded.
  They pay the nearest whole number of steps, and a half goes up. An adult's children are in their
  one share, and each car is rounded by itself. The driver covers what's left.
- **A driver never makes a profit.** In a cheap or very full car, the nearest steps can come to more
  than the fuel cost: four passengers would each pay £1 toward £2.50. Only then, some shares go down
  in place of up. Those nearest to the step above go up first, and in a tie those with more seats, if
  the cost has room for them. Passengers who took as many seats go up together or not at all, so
  these four pay nothing.
- **The card and the message** name the step. If a passenger's share comes to nothing, the message
  says that they have nothing to pay.
- **Rounding** moves nobody, changes no car's cost, and puts nobody under To tell.

## Who to tell, and Cover

- **An adult's arrangements** are, for each trip: whose car they're in, or that they have no seat;
  their time, at their door going out and leaving the ground coming home; which children are with
  them; and for a driver, whom they carry, children included, each passenger's pickup address, and
  the time of each pickup going out. The times of drop-offs don't count.
- **Everyone's been told** records them all, and asks first if anyone's listed. **Told** records one
  adult's. Copying records nothing, and Undo takes no record back. A new match starts with none, and
  an adult who's added afterward counts as told of no seat.
- **To tell** lists every adult who's coming and whose arrangements differ from the record. A time
  differs if it's earlier at all, or more than ten minutes later. Fuel shares don't count.
- **The ten minutes** are for someone who'll only have to wait. So a driver is also listed whenever a
  time that they were told, for leaving the ground or for a pickup, is before that passenger can go.
- **Cover** is offered while there are cars and someone's waiting. It first seats the most people,
  counting children, then leaves the fewest adults under To tell, and then weighs cars, turns and
  distance as Replan does. It never takes a seat away or stands a driver down, and offers no change
  unless it seats more people. It's a search, so it can miss the best plan.
- **While Cover is offered,** the waiting list puts it first, and says that Replan may change any car
  that isn't pinned.
- **Pins and kept places** bind Cover as they bind Replan, so a kept place never gives way just to
  save a call. With **Change pinned cars too**, neither binds it, but the cars stay pinned.
- **With nothing recorded,** Cover takes the plan as it stands for what people know, and accepting
  records that.
- **Nothing changes until a cover is accepted,** and one Undo takes it back. It can't be accepted
  once another tab has changed the club, or what was told. Nor does a yes to **Everyone's been
  told** count, if either changed while it was asking.
- **A passenger's new pickup address** lists the drivers who carry them, out or home, and each entry
  shows the address that the driver was told and the new one. Filling in a blank address counts, and
  so does clearing one. A driver's own address lists nobody. A record from before addresses were
  kept lists nobody for one, until that driver is recorded again.
- **A driver's entry** shows the old time and the new for each pickup that lists them. Their note has
  the time of every pickup, and **Told** records them all. A record from before pickup times were
  kept lists nobody for one, until that driver is recorded again.
- **Renaming an adult** lists nobody, though the car's message is marked as changed. A child is known
  by their name and their adult, so changing either lists the adults concerned and their drivers.
- **Someone with no seat** isn't listed for a change to their children or their trips.
- **Reasons for waiting** don't blame a pin while **Change pinned cars too** is on. Once the cover
  is accepted the pins bind again, so the waiting list may name one.

## Where the brief was silent

- **Distances** are straight lines on the sketch, at 36 km/h with two minutes a stop, so times are
  estimates. Every car leaves the map by one road, whose length and time you enter. A detour is
  counted for each trip.
- **A child** is collected at their adult's home, and makes the same trips. If the adult drops out,
  the child does too, and the page asks you to choose another adult.
- **With two tabs open,** a dialog can't be saved once the other tab has changed the club. A
  supporter's form is refused only if their own details or full time have changed.
- **If the club changes while Replan is searching,** in this window or another, that change stays.
  Replan changes nothing, and says why. It pauses after its search to hear of other windows' saves.
  But a browser has no lock on its storage, so if two windows save in the same instant, one save can
  still be lost without a word. An instant is a few hundredths of a second in the sample, and longer
  in a big club or on a slow device.
- **What was copied, and what was told,** are remembered in this browser for the last thirty
  matches, so they're still known when Undo, Redo or a file brings a match back. They aren't in the
  club's file. Finishing a match always starts one with neither, even if it was finished before.
- **The planner** first seats as many people as it can. In a tie it leaves kept places alone, and
  next prefers those who had seats. Then it weighs each car as 200 km of driving, and adds 40 km for
  each time that its driver has driven more than the one who has driven least.
- **Turns** have a limit: the only driver in a village, or the owner of a big car, may drive nearly
  every match. To rest them, take their car off offer, by turning off **Can drive to this match** on
  their form.
- **Replan** looks for the best plan, and may change any car that isn't pinned.
- **A drive** is counted only for a driver who took another adult.
- **A pin** stops the planner, but not your own edits. Someone in a pinned car who loses their other
  ride is taken off both trips, and the pinned car keeps their place. Until it's unpinned, the
  planner won't make them a passenger in another car on that trip. Anyone who's actually riding in a
  pinned car stays there, and is never asked to drive.
- **A kept place gives way** if asking its owner to drive seats more people, counting children, than
  the planner could seat otherwise. Fewer cars, fairer turns and shorter distances are never reason
  enough, and it asks as few of them as it can. Their kept place then goes, and the planner gives it
  to nobody else, though a move by hand may. Anyone who's still waiting keeps their place, unless a
  move by hand takes it.
- **Fuel** is split by seats, over both trips. The driver has a share too, and adults pay for their
  children.
- **A car** has up to nine seats, and leaves the ground as soon as everyone in it is willing.
- **Leaving times** move with full time.
- **"Can't set off before"** lasts from match to match, and into a new season.
- **"Not coming"** lasts for one match, for an adult or a child, and in a club that was saved by an
  earlier version too. So do one-way trips, and a car that's off offer.
- **"Away until further notice"** works in the same way within a match, but lasts through finished
  matches and new seasons until you change it. Meanwhile their children stay as they're marked.

## The code

In site/src, rules/ has no vars or views. Start at `plan.stet`, `ride.stet` and `fuel.stet`, which
have the main claims, and `planner/`, which only proposes. The claims about edits are in `club.stet`
and `fan_form.stet`, and the longer proofs are in the `_proofs.stet` files. `arrangements.stet` says
who has to be told, `cover.stet` what a cover shows, and `proposal.stet` when a replan is saved.
`state.stet` keeps the club, `told.stet` what people were told, and views/ draws them.

It uses Stet's look, data tables, zoomable frame, dragging, undo, dialogs, menus, tabs, toasts,
tooltips, shortcuts, icons and file button. These parts were left:

- extra/sortable's lists, since the stops' order is worked out, and a move has to settle both trips
  at once.
- extra/panes, since the map has a fixed shape and the page scrolls as one.
- widgets/combobox, since each child needs a row with their adult and whether they're coming, and
  the lists to pick from are short.
