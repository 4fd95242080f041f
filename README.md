# Away Match Carpools

This page sorts a club's supporters into cars for an away match. It plans the trips out and home
separately, so that those who stay on and those who must hurry all get back, and it shares out the
driving over the season. It runs in the browser with no server, and keeps the club there.

To start it, run `stet run --watch`, and open http://127.0.0.1:8080. To put it online, run
`stet release`, and serve site/dist.

## Try it on the sample

The page opens on Wexcombe Town, an invented club whose cars are already planned. The totals at the
top are 40/40 seated, 8 cars, 1,677 km and £183.48.

1. Press **Copy message** on a car, to get its times, addresses and fuel shares for a chat.
2. Suppose that all the messages have gone, and press **Everyone's been told**.
3. Priya drops out. On her car, press **Cancels…**, and choose **Isn't coming at all**. Now 35/38
   are seated, and "Aisha with Zara" and Colin are waiting.
4. Press **Cover**, which says "Dev would now drive.", and then press **Accept**. The totals are
   38/38 seated, 8 cars, 1,676 km and £194.20.
5. **To tell** lists Aisha, Colin, Dev and Wendy. Press **Copy note** for each of them, and **Told**
   once they know.
6. When everyone is home, press **Finish this match** under Season, to count the drives.

## Set up your own club

1. Press **Start your own club**, and fill in **Match details**.
2. Drag the road out of town to where you'll leave the map.
3. Press **Add supporters**, and click where each adult lives. Enter their times, car and children.
4. Press **Plan cars**. Anyone who can't be seated is listed as waiting, with the reason. **Play**
   shows the cars making their rounds.
5. Click a passenger to move them by hand, and **Pin** the cars that are settled. If things change,
   press **Replan**.

## The rules

### Seats

No plan breaks these rules, whether it comes from a search, a move by hand or a damaged file.

- Anyone who has a seat has exactly one on each trip that they asked for, and none on the other. So
  nobody gets a ride out without a ride home, unless they asked for one way.
- No car carries more adults and children than it has seats, and none has more than nine.
- A child is collected at their adult's home, and makes the same trips in the same cars.
- A car goes only if it's offered, and makes just the trips that its driver makes.
- Each trip's detour is within the driver's limit.
- Nobody is collected before they're ready, or leaves the ground outside their own times.

### Routes and times

Distances are straight lines on the sketch, driven at 36 km/h with two minutes a stop. Every car
leaves the map by one road, whose length and time you enter. Each trip makes its stops in the
shortest order that keeps to everyone's times. A car leaves the ground as soon as everyone in it is
willing, and everyone's times for leaving move with full time.

### Plan cars and Replan

These run the same search, which may change any car that isn't pinned. It first seats as many people
as it can, counting children. In a tie it leaves kept places alone, and next prefers those who had
seats. Then it weighs each car as 200 km of driving, and adds 40 km for each time that its driver
has driven more than the one who has driven least. Other things being equal, it leaves people where
they are.

### Pins and kept places

- A pin stops a search, but not your own edits. A pinned car still goes and stays pinned. Its riders
  stay in it and are never asked to drive, and it gains only those whose places it was keeping.
- Someone in a pinned car who loses their other ride is taken off both trips, and the pinned car
  **keeps their place**. No search makes them a passenger in another car on that trip. The place
  lasts while they wait, unless you unpin the car or fill the seat by hand.
- A kept place gives way only if asking its owner to drive seats more people than the search could
  seat otherwise, and the search asks as few as it can. Fewer cars, fairer turns, shorter distances
  and fewer people to tell are never reason enough. The freed seat can be filled only by hand.

### Fuel

- A car's fuel costs its driver's rate over both trips, to the nearest cent. Each adult who rode has
  one share, the driver included. None is negative, and they add up exactly to the cost.
- An adult's **part** is that cost, split by the seats that they and their children took on the two
  trips.
- **Round fuel shares**, under Club, is Exact or a step of 0.10, 0.50 or 1.00 in the club's
  currency. It's saved with the club. New clubs, and those saved before there was a choice, are at
  Exact, where each share is within a cent of its part.
- With a step, each passenger's part goes to the nearest whole number of steps, and a half goes up.
  Each car is rounded by itself, and its driver covers what's left.
- A driver never makes a profit. If the nearest steps would come to more than the cost, some shares
  go down in place of up. Those nearest to the step above go up first, and in a tie those with more
  seats, if the cost has room for them. Passengers who took as many seats go up together or not at
  all. So four passengers who would each pay £1 toward £2.50 pay nothing.
- The card and the message name the step, and the message then says if a passenger has nothing to
  pay. Rounding moves nobody, and changes no car's cost.

### Messages and To tell

A car's message counts as copied if you use its button, or copy all of it from **Read**. The page
marks one that has changed since. Copying a message or a note never records that anyone was told.

**Everyone's been told** records every adult's arrangements, and asks first if anyone's listed.
**Told** records one adult's, and an adult who's added later counts as told of no seat. **To tell**
then lists every adult who's coming and for whom any of these differs from the record, on either
trip:

- They're in another car, or have gained or lost a seat.
- Their time, at their door going out or leaving the ground coming home, is earlier at all or more
  than ten minutes later.
- Different children are with them. A child is known by their name and their adult, so changing
  either counts.

A driver is also listed for any of these:

- They carry different people, children included.
- A pickup going out is earlier at all, or more than ten minutes later.
- A time that they were told, for a pickup or for leaving the ground, is before that passenger can
  go. The ten minutes are only for someone who'll have to wait.
- A passenger on either trip has a new pickup address, even one that was just filled in or cleared.

A driver's entry shows the old and the new for each address or pickup time that lists them. Their
note has the time of every pickup, and **Told** records them all. A record from before addresses or
pickup times were kept lists nobody for those, until that driver is recorded again.

Nobody is listed for fuel shares, the times of drop-offs, a driver's own address or an adult's new
name, though these can mark a message as changed. Someone with no seat isn't listed for a change to
their children or their trips.

### Cover

- Cover is offered while there are cars and someone's waiting. The waiting list then puts it first,
  and says what Replan may change.
- It first seats the most people, counting children. Next it leaves the fewest adults under To tell,
  and then it weighs cars, turns and distance as Replan does. It never takes a seat away or stands a
  driver down, and offers no change unless it seats more people.
- Pins and kept places bind it, unless **Change pinned cars too** is on. Then its reasons for
  waiting blame no pin. The cars stay pinned, so once you accept, the waiting list may blame one
  again.
- Nothing changes until you accept, and one Undo takes it back.
- With nothing recorded, it takes the plan as it stands for what people know, and accepting records
  that.

### From match to match

- **Finish this match** adds one drive, up to 999, for each driver who took another adult.
- **Not coming** lasts for one match, for an adult or a child, even in a club that an earlier
  version saved. So do one-way trips, and a car that's off offer. Cars names the adults who aren't
  coming, and the children who stay home while their adult comes. If an adult drops out, so do their
  children, and the page asks you to choose another adult.
- **Away until further notice** works in the same way within a match, and Cars names those adults
  separately. But it lasts through matches and seasons until you change it, and meanwhile their
  children stay as they're marked.
- **Can't set off before** lasts from match to match and into a new season. So do the times for
  leaving the ground, and Round fuel shares.

### Saving, Undo and two windows

- Changes to the club can be undone, and **Club** saves it to a file.
- What was copied and what was told are remembered in this browser for the last thirty matches, so
  they're still known when Undo, Redo or a file brings a match back. They aren't in the club's file,
  and Undo doesn't take them back. Finishing a match always starts one with neither, even if that
  match was finished before.
- A dialog can't be saved once another window has changed the club. A supporter's form is refused
  only if their own details or full time have changed. Accepting a cover, or a yes to **Everyone's
  been told**, is also refused if what was told has changed.
- If the club changes while Replan is searching, in this window or another, that change stays.
  Replan pauses after its search to hear of such a change, and then changes nothing and says why.

## Limits

- The page is written in Stet, whose pages are experimental. It has only been tried in Chromium.
- Times are estimates, since the map has no roads.
- Replan and Cover can miss the best plan, even in the sample. They may leave someone waiting, ask a
  kept place to give way needlessly, or list someone needlessly. A second try sometimes seats more.
- Cover takes about a second for forty people on a desktop computer.
- The only driver in a village, or the owner of a big car, may drive nearly every match. To rest
  them, turn off **Can drive to this match** on their form.
- Rounding shares down can cost a driver pounds, and neither the card nor the message explains it.
  At £1.00, four parts of £1.56 toward £7.81 each become £1.00, and the driver covers £3.81.
- A child who's handed to an adult who goes one way goes only that way too, with no warning, and
  stays with that adult for later matches.
- A passenger's note says "at your door" whatever their pickup address, and a new address doesn't
  list them. Tell them yourself where to stand.
- An old **Can't set off before** can leave someone waiting when a match starts earlier. The reason
  given is only that no car could wait until everyone's ready.
- Taking a driver off a trip unseats its passengers at once, even in a pinned car. Changing it back
  doesn't seat them again, so use Undo.
- While you add supporters, a click on or just beside a home opens that supporter's form. For a
  second adult in one house, click further off, and drag their home into place.
- **Save to a file** leaves out what you've just chosen in the same dialog, so press **Save** first.
- A browser has no lock on its storage, so if two windows save in the same instant, one save can be
  lost without a word. An instant is a few hundredths of a second in the sample, and longer in a big
  club or on a slow device.

## What's proved, checked and tested

The proofs are about calls that return, so they don't rule out a panic. They stop at the figures,
and none says what the page draws or what a message says.

### Proved

- **Every plan** keeps the rules under Seats. Its distances, detours and times are those of its
  routes, and each route has the shortest order that keeps to everyone's times.
- **Bookings** say which car an adult is to take on each trip, and the plan is rebuilt from them
  after each change. Nobody is put in a car that they weren't booked in, and nobody is left out
  whose booking could be added to the finished plan. A booking, or a move by hand, is refused only
  if it breaks a rule.
- **The lists** are right: anyone who's coming and has no seat is waiting, and those named as not
  coming or away are just those who are.
- **Fuel** has the right cost, which the shares add up to. Just the adults who rode have a share,
  one each, and none is negative. At Exact, each is within a cent of its part. With a step, each
  passenger pays the nearest whole number of steps, or the step below if raising all who took as
  many seats would give the driver a profit. Passengers who took as many seats in one car pay the
  same.
- **To tell** misses nobody in these ways, so long as its record is right. Anyone who's coming and
  isn't listed has just the cars that they were told, no earlier and at most ten minutes later. A
  driver who isn't listed was told of every adult whom they carry. Keeping to the times that they
  were told, they never leave the ground before a passenger can go. If the record has addresses,
  they know each one. If it has pickup times, each pickup is no earlier and at most ten minutes
  later, and they never call before a passenger is ready.
- **No edit loses or doubles a child.** Saving a form puts each child on it with the adult that it
  names, and leaves other adults' children alone. Removing a supporter takes only the children whom
  their form opened with. Every other edit keeps each child with their adult. That leaves out Undo,
  Redo and opening another club, which replace the whole club.
- **Applying a replan's answer** leaves alone a club that differs from the one that was searched.
  That the page saves it that way, and has heard of other windows' saves by then, is only tested.
- **Finishing a match** adds just the drives that it should. Those who are away still are, and every
  other adult is then coming both ways with all their children.

### Checked as it runs

Neither search is proved, so each answer goes through a check that is. If one ever failed, the page
would report a fault and keep the plan that it had.

- After every replan, each pinned car still goes and is pinned, has lost nobody, and has gained only
  those whose places it was keeping.
- After every cover, nobody has lost a seat, every driver still drives, and pinned cars are still
  pinned. Unless **Change pinned cars too** is on, they also pass a replan's check.

### Only tested

Every other rule is at most tested. These are the main ones.

- **The searches** are compared with every possible plan in random clubs of six to eight, with and
  without pins and kept places. Replan seats as many, and Cover seats as many with as few to tell.
  Fair turns, the keeping of places, and which bookings are made and saved are tested too.
- **A cover** gives the seats and the list to tell that it showed.
- **A move by hand** offers the right cars, puts the person in those that you chose, and moves
  nobody else. The reasons for waiting are compared with what such moves and a replan could do.
- **Who's listed under To tell** is compared with a separate model after random edits. Its entries
  and notes are tested, as is keeping each match's own records through Undo, Redo and files.
- **Each car's whole message** is compared with a separate model, for random clubs and the sample.
  So the step that you chose is tested to be the one that's used, as is whose share goes up first.
- **A supporter's form** accepts good details, and never takes a newcomer for a removed adult.
- **No form, replan or cover** saves over another window's work. A script tries Replan in two real
  windows.
- **The cards, map and tables** show the plan's own figures. A drag only moves a thing, and the next
  click opens it. A printout has each car's fuel shares, and leaves out To tell, Cover and the map's
  controls. If the browser won't copy a message or a note, it opens in a box.

## The code

    stet test     # runs the tests, some in Chromium; --scripts adds one that needs Python
    stet prove    # proves the claims

The code is in site/src. Its folder rules/ has no vars or views, and holds nearly all the claims.

| To read about | Look in rules/ at |
|-|-|
| A plan, and its main claims | `plan.stet`, `carpool.stet`, `ride.stet`, `route.stet` and `fuel.stet` |
| The saved club | `club.stet`, whose parts in `club/` have the edits, kept places, searches and season |
| A supporter's form | `fan_form.stet` |
| Replan's and Cover's searches | `planner/planner.stet` and `planner/cover_search.stet`, which share `puzzle.stet` and `draft.stet` |
| The checks on their answers | `pins.stet` and `cover_check.stet` |
| An answer that isn't saved yet | `proposal.stet`, and `cover.stet` for what a cover shows |
| The record of what was told | `arrangements.stet` |
| Who has to be told | `must_tell` in `telling.stet`, which To tell and Cover both ask |
| The wording | `message.stet` for a car, `news.stet` for an adult, and `advice.stet` for those waiting |

The longer proofs are in the `_proofs.stet` files. Outside rules/, `state.stet` keeps the club, and
`copied.stet` and `told.stet` keep their records in a `ByMatch`. The views in views/ draw it all.

Tests sit beside the code, and share `rules/helpers.tests` and `page_helpers.tests`. The slow models
are `every_plan.tests`, `told_model.tests` and `message_model.tests` in rules/. Keep them, and the
spec functions, apart from the code that they check.

The page uses Stet's look, data tables, zoomable frame, dragging, undo, dialogs, menus, tabs,
toasts, tooltips, shortcuts, icons and file button. It leaves three parts that might have fitted:

- It doesn't use extra/sortable's lists, since the stops' order is worked out, and a move has to
  settle both trips at once.
- It doesn't use extra/panes, since the map has a fixed shape and the page scrolls as one.
- It doesn't use widgets/combobox, since each child needs a row with their adult and whether they're
  coming, and the lists to pick from are short.
