# Reviews

## 2027-01-09, after "Fuel money in round coins"

**Tried on the page:** all eight of the sample's messages at £1.00; cheap and full cars; bad numbers
in a supporter's form; a long address with markup in it; a phone's width and the printout; full
storage; Undo with Cover open; going back by Undo and by a file; and planning and covering 40 and
200 adults in nine-seaters, which took about ten seconds in all for 200.

**Tried on the rules:** 240 runs of 24 random edits, pins, moves, replans and covers, with To tell
compared with its model after each; every one or two of the sample's drivers unable to drive; and
each of its cars at £1.00 steps, with fuel from £0 to £20. Nothing panicked, no replan seated fewer,
and each cover gave the number seated and the list to tell that it showed.

### Bug

**1. After going back to an earlier match, the next new match inherits another match's record.**

- **Input.** In the sample, press Save to a file. Finish the match, name the opponent Ashby, press
  Plan cars, copy Dev's message, and press "Everyone's been told". Open the file. Finish its match,
  and name the opponent Crewe.
- **Right answer.** Nothing is recorded or copied for Crewe. README.md says "A new match starts with
  none", and so did the ticket that added To tell.
- **What it did.** Before any car is planned, Cars shows "To tell: 34 adults" with the seats for
  Ashby, and "You copied a message for Dev's car, which is no longer going". After Plan cars, it
  says "There's nobody to tell", though nobody has heard a word about Crewe.
- Going back by Undo, in place of the file, also ends in "There's nobody to tell". It takes a step
  back across a finished match, so an ordinary season won't meet it.

### For the owner to decide

Each of these follows README.md or a ticket, or could be meant, but could hurt someone.

1. **A driver isn't listed when their pickups change order or time.** In the sample, press
   "Everyone's been told", and move Rosa's home 2.2 km south (the down arrow, ten times). Carol now
   collects her at 12:50, before Hugh and Ken, and not last at 13:01. Only Rosa is listed, so Carol
   still has the old round, and Rosa waits. Should a driver be listed with such a passenger?
2. **Shares aren't always the nearest step, as the ticket asks.** README.md says why: the driver
   would make a profit. But it can cost the driver pounds, it isn't only in cheap cars, and neither
   the card nor the message explains it. Both of these are at £1.00:
   - Set Owen's fuel to £3.60, so that his car costs £7.81. Four parts of £1.56 become £1.00, not
     £2.00. He covers £3.81, to avoid a profit of 19p.
   - A full nine-seater costs £31.50. Eight parts of £3.50 become £3.00, though a half should go up.
     The driver covers £7.50, to avoid a profit of 50p.
3. **Replan and Cover can leave someone at home who could be seated, even in the sample.** Each
   driver here cancels with "Can't drive, but needs a ride". In both cases the reason given is that
   "the cars that could take them are taken up by others", and nothing suggests trying again.
   - Gordon and Owen cancel. Replan gives 39/40 in nine cars, without Hattie. A second Replan gives
     40/40 in eight.
   - Everyone's been told, and Gordon and Gita cancel. Cover gives 37/40, without Gita. Once that's
     accepted, a second Cover seats her.
4. **Save to a file leaves out what's just been chosen above it.** Under Club, choose £0.50 and
   euros, press Save to a file, and then Save. The page has both, but the file is in pounds at Exact,
   with no warning.
5. **A child can be left with no ride home that anyone asked for.** Hand Aisha's Zara to Siobhan,
   which the list shows as "(out only)", and replan. Zara goes out and doesn't come back, and Cars
   says "Everyone has a seat". She's still with Siobhan at the next match.

## 2027-01-09, a second look

This one looked where the review above didn't, mostly in the released page in Chromium.

**Tried on the page:** placing and dragging at six window sizes, zoomed and not, and a drag by touch;
34 matches in a row, with reloads; files that were cut short, doubled or had an adult twice; a damaged
save; decimal commas; removing and handing over children in one form; double clicks; Ctrl+Z in a
dialog; copying accents and emoji from Read; trips across midnight; five pinned nine-seaters; an A4
PDF; and a second tab during a replan.

**Tried on the rules:** 210 random clubs of 12 or 30, each through three rounds of pins and a
cancellation. Nothing panicked, and no reason for waiting said "so replan" just after a replan or in
a cover.

### Bugs

**1. Dragging something on the map with a mouse also opens its form.**

- **Input.** In the sample, drag Tom's home a little to the left, so that he keeps his seat. Or press
  Start your own club, and drag the road out of town, as the first steps say to.
- **Right answer.** It moves, and nothing opens. The map's key says "Drag to move, click to edit".
- **What it did.** It moved, and then Tom's form, or Match details, opened over the page and had to
  be closed. A place's name does the same. The move is kept, even after Cancel.
- It happened with all five homes that were moved a short way, so any organizer with a mouse will
  meet it. It didn't happen by touch, on a zoomed map, or with two homes that were moved farther.

**2. Replan writes over what another tab saves while it's searching.**

- **Input.** Open the sample in two windows, and have Priya cancel. In the second, give Tom a new
  pickup address, but don't save yet. Press Replan in the first, and Save in the second while Replan
  is still busy.
- **Right answer.** Tom keeps his new address, or the page says that it wasn't kept, as it does when
  a dialog meets another tab's change.
- **What it did.** The second window saved the address, and then went back to "17 Tanner's Row" with
  no warning. Undo was disabled there, and Undo in the first didn't bring it back.
- It's lost data, but hard to meet. The search took 0.4 seconds in the sample and 1.5 for 150 adults,
  and a script made the clicks.

### For the owner to decide

1. **The ten minutes' grace can leave someone at the ground.** In the sample, press "Everyone's been
   told", and change Pat's earliest time to leave to 17:10. Wendy's car now leaves at 17:10, but To
   tell says "There's nobody to tell", so Wendy still thinks it's 17:00. Only her copied message, if
   there is one, is marked as changed. Should a driver be listed when the time that they were told no
   longer suits a passenger?
2. **A note says "at your door", whatever the pickup address.** Press "Everyone's been told", and
   arrive 50 minutes early. Lena's note says "with Gordon, at your door at 12:35", while Gordon's says
   "12:35 Collect Lena, Outside the library". A new address doesn't list the passenger either, as the
   last ticket asks, so no note ever tells her where to stand.
3. **A second adult can't be added by clicking the same house.** After Add supporters, the page says
   "Click the map where they live", but a click on or just beside Tom's marker opens Tom's own form.
   Type Sue for the name and save, and she has replaced him. The form's title and filled fields are
   the only warning.
4. **A slip under Supporters empties a pinned car's trip.** Pin Gordon's car, and press the down and
   then the up arrow on his Trips. He's back to both ways, but four passengers have lost their seats.
   Replan then sends him home alone, still pinned, and calls up a ninth car.
5. **"Can't set off before" lasts from match to match,** though one-way trips don't, and README.md
   doesn't say so. Finish the sample's match, and plan the next for 12:30. Rory is left waiting
   because of his own time, but the reason says only "no car could wait until everyone's ready".
