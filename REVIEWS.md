# Reviews

## 2027-01-09, after "Fuel money in round coins"

**Tried on the page:** all eight of the sample's messages at £1.00; cheap and full cars; bad numbers
in a supporter's form; a long address with markup in it; a phone's width and the printout; full
storage; Undo with Cover open; going back by Undo and by a file; and planning and covering 40 and
200 adults in nine-seaters, which took about ten seconds in all for 200.

**Tried on the rules:** 240 runs of 24 random edits, pins, moves, replans and covers, with To tell
compared with its model after each; every one or two of the sample's drivers unable to drive; and
each of its cars at £1.00 steps, with fuel from £0 to £20. Nothing panicked, no replan seated fewer,
and each cover gave the number seated and the list to tell that it showed.

### Bug

**1. After going back to an earlier match, the next new match inherits another match's record.**

- **Input.** In the sample, press Save to a file. Finish the match, name the opponent Ashby, press
  Plan cars, copy Dev's message, and press "Everyone's been told". Open the file. Finish its match,
  and name the opponent Crewe.
- **Right answer.** Nothing is recorded or copied for Crewe. README.md says "A new match starts with
  none", and so did the ticket that added To tell.
- **What it did.** Before any car is planned, Cars shows "To tell: 34 adults" with the seats for
  Ashby, and "You copied a message for Dev's car, which is no longer going". After Plan cars, it
  says "There's nobody to tell", though nobody has heard a word about Crewe.
- Going back by Undo, in place of the file, also ends in "There's nobody to tell". It takes a step
  back across a finished match, so an ordinary season won't meet it.

### For the owner to decide

Each of these follows README.md or a ticket, or could be meant, but could hurt someone.

1. **A driver isn't listed when their pickups change order or time.** In the sample, press
   "Everyone's been told", and move Rosa's home 2.2 km south (the down arrow, ten times). Carol now
   collects her at 12:50, before Hugh and Ken, and not last at 13:01. Only Rosa is listed, so Carol
   still has the old round, and Rosa waits. Should a driver be listed with such a passenger?
2. **Shares aren't always the nearest step, as the ticket asks.** README.md says why: the driver
   would make a profit. But it can cost the driver pounds, it isn't only in cheap cars, and neither
   the card nor the message explains it. Both of these are at £1.00:
   - Set Owen's fuel to £3.60, so that his car costs £7.81. Four parts of £1.56 become £1.00, not
     £2.00. He covers £3.81, to avoid a profit of 19p.
   - A full nine-seater costs £31.50. Eight parts of £3.50 become £3.00, though a half should go up.
     The driver covers £7.50, to avoid a profit of 50p.
3. **Replan and Cover can leave someone at home who could be seated, even in the sample.** Each
   driver here cancels with "Can't drive, but needs a ride". In both cases the reason given is that
   "the cars that could take them are taken up by others", and nothing suggests trying again.
   - Gordon and Owen cancel. Replan gives 39/40 in nine cars, without Hattie. A second Replan gives
     40/40 in eight.
   - Everyone's been told, and Gordon and Gita cancel. Cover gives 37/40, without Gita. Once that's
     accepted, a second Cover seats her.
4. **Save to a file leaves out what's just been chosen above it.** Under Club, choose £0.50 and
   euros, press Save to a file, and then Save. The page has both, but the file is in pounds at Exact,
   with no warning.
5. **A child can be left with no ride home that anyone asked for.** Hand Aisha's Zara to Siobhan,
   which the list shows as "(out only)", and replan. Zara goes out and doesn't come back, and Cars
   says "Everyone has a seat". She's still with Siobhan at the next match.
