# Reviews

## 9 January 2027, of 80551a8

I drove the built page in Chromium, with a mouse, keys and touch, and tried these.

- 400 drawn shipments on edited desks, 20 of them at the largest prices and days, against a model
  written for this review. The totals, the steps' dates, the documents and the warnings of gaps, late
  papers, unpaid cargo and a missed sailing all agreed.
- Dates typed a key at a time, odd amounts and names, double clicks, and 1,000 more routes and charges.
- Cases, "Go back" and Undo in turn, two tabs, a full browser, and damaged or colleagues' files.
- The print layout, the copied explanation and a phone's screen.

Each input below starts from the first screen, with the sample rules and the sale on 1 Mar 2027.

### Bugs, worst first

**1. Undo sends her own shipment to a case's port, without a word.**

- Input: open "The ship beats its papers". In Desk rules, remove Singapore → Jakarta. Press "Go back",
  which shows her CIF Rotterdam, and then Undo.
- Right: the Jakarta route comes back, and she stays on Rotterdam, at S$3,513.00 and S$18,095.00. The
  edit did nothing to her shipment, and README.md says that what she has chosen since stays.
- Seen: her shipment becomes CIF Jakarta, at S$1,543.00 and S$10,755.00, and stays so after a reload.
- It also happens with a file. Open "Paid for, but not at risk", load the samples without their last
  two routes, go back and undo: hers now goes Hamburg → Singapore.
- And with no case. Choose Jakarta, remove that route, choose Sydney, choose Rotterdam and undo: she's
  on Jakarta again, though she chose Rotterdam since.

**2. New rules are said to lack a route that they have, and the shipment goes elsewhere.**

- Input: a colleague adds a route, Singapore → Manila, and saves the rules. The clerk adds a second
  Singapore → Jakarta route, of 4 days, and is on it. She loads the colleague's file, and replaces hers.
- Right: she goes to the file's Singapore → Jakarta, which is in the list of routes. README.md lets
  a shipment follow the only route that was edited, but nobody changed Jakarta to Manila. At the
  least, the warning must be true.
- Seen: "These rules have no route Singapore → Jakarta, so the shipment now goes Singapore → Manila."
- A shorter way to the false warning: change the first route's "To" from Rotterdam to Jakarta, and
  restore the samples. It says that they have no route Singapore → Jakarta.

**3. A case isn't set aside if only its date of sale was changed.** This one is small.

- Input: open "The ship beats its papers", move "Sale agreed" to 4 Mar, open "Nothing left to chance",
  and go back.
- Right: CIF Jakarta, agreed on 4 Mar. README.md says "If you change a case and open another, the
  changed one is set aside too."
- Seen: her first shipment, CIF Rotterdam, agreed on 1 Mar, with nothing more to go back to.

### For the owner to decide

I saw each of these. Most look deliberate, but could hurt a clerk.

- **Editing the routes moves the shipment with no warning.** On Sydney, "Add a route" puts it on the
  new one. Removing the route that it's on, new or not, puts it on Rotterdam. A file that lacks her
  route does get a warning.
- **Loading a backup over unreadable rules loses her route.** A shipment on the desk's own Singapore →
  Chennai ends up on Rotterdam, though the file has Chennai. The page only says that it loaded the
  rules. README.md names this gap.
- **A date that she never finished can be saved.** With 18 Mar in "Ship sails", type 04, 31 and 2027.
  The page says that it's invalid, but has already moved the sailing to 3 Apr, and keeps that. The
  ticket says that a half-typed date changes nothing, and README.md allows this.
- **"Go back" and "Discard" drop work without asking, and have no Undo.** With two shipments set aside,
  a double click on "Go back" loses the later one. "Discard" drops both, though the page names one.
- **In a full browser, opening a case can replace the saved shipment without saving the one that's set
  aside.** The page says that changes couldn't be saved, and also that hers was set aside. After a
  reload, it's gone. A saved shipment that can't be read gives way to a new one with no warning.
- **A letter of indemnity is charged even where it gains nothing.** For a shared container to Dubai,
  the cargo is released on 27 Mar either way. The tick adds S$250.00 and the warning of unpaid cargo.
- **The documents' dates have no year.** A sailing on 18 Mar 2028 lists the invoice on 2 Mar and the
  bill on 20 Mar, in the email too, though they're over a year apart.
- **A click can be lost in Desk rules.** Set Rotterdam's days at sea to 2, then type 30 and go straight
  to Undo. The late warning goes, the button moves from under the pointer, and the 30 stays.
- **A number over its limit only gets "This isn't valid."** The limit isn't given, as with 1000
  containers or a step of 400 days.

## 9 January 2027, a second review, of 3e1356c

The code is the same as above, so that review's findings stand. I drove the built page in Chromium,
and looked where it hadn't.

- Twelve random walks of 700 steps over the form, the terms, the notices' buttons and the desk's
  fields. The buttons' dates, lateness and "unpaid" came true, as did 848 rows of "Compare terms".
  The lists added up to their totals, and the page was the same after a reload.
- Each tab printed to an A4 PDF, and the charges also from dark mode, with long names and large sums.
- Amounts typed in eight browser languages, three time zones, and widths from 320 to 1,280 pixels.
- Sorting, paging, the "Also waits for" field, 250 steps of Undo, and drags that leave the window,
  are cancelled or use two fingers.
- The browser's Back button after another tab's edit, blocked storage, and files edited by hand.

I found no wrong charge or date, and one small bug. Each input below starts from the first screen,
with the sample rules and the sale on 1 Mar 2027.

### Bug

**1. Undo moves a handover that she set herself, without a word.** It's like bug 1 above, but for a
handover and not the route.

- Input: set "Cost passes" to Landed. Open "The ship beats its papers", and in Desk rules set CIF's
  "Cost passes" to Landed too. Press "Go back", which shows her shipment, and then Undo.
- Right: the desk's CIF goes back to Ship arrives, and her cost still passes at Landed, at S$3,588.00
  and S$18,020.00. README.md says that Undo takes back an edit and what it did to the shipment, and
  this edit did nothing to hers. Without the case, the same edit and Undo do leave her at Landed.
- Seen: her cost passes at Ship arrives, at S$3,513.00 and S$18,095.00, and stays so after a reload.
- It also happens with no case. Set the desk's CIF cost to Landed, move her own to Released and back
  to Landed, and undo: she's at Ship arrives. README.md says that what she has chosen since stays,
  and excepts only the route.

### For the owner to decide

I saw each of these, and none is in the list above.

- **The email never says what the cargo is insured against.** Insure the seller door to door, and
  copy the explanation under Major accidents and then under All risks. Only the premium and the total
  differ. A customer could take the narrow cover for full cover, since neither is named.
- **"Release electronically" can leave the cargo unpaid, and the button doesn't say so.** To Jakarta,
  tick the letter, and choose Telex release, which greys the tick. The button says "9 days late".
  Pressing it brings the letter into use, at S$250.00, and only then does the unpaid warning come.
- **A button for late papers can lose the sailing.** To Jakarta, sailing on 10 Mar, give "Proof of
  payment" 5 days. "Cash in advance, electronic release: 2 days late" is offered with no caveat, and
  then the cargo can't make the ship.
- **A second tab isn't a second shipment.** Quoting another customer in it replaces the first tab's
  shipment, with no notice and no way back.
- **A daily charge counts days at the far end, whatever it goes with.** Add S$50 a day that goes with
  Origin port. To Jakarta, the seller pays for 6 days, though that leg takes 2. To Rotterdam, waiting
  for a sailing on 30 Mar, it isn't charged at all.
- **Undoing a load can change her port with no warning.** On Sydney, load a file that adds Manila,
  choose Manila, and undo: she's on Rotterdam.
- **The warning about a lost route outlasts Undo.** On her own Chennai route, restore the samples and
  undo. She's back on Chennai, but the page goes on saying that the shipment now goes to Rotterdam.
- **A misspelt setting in a file gets the sample's value.** With `"freedays": 14` in place of
  `"free_days"`, the page says that it loaded the rules, and has 5 free days.
- **An insurance rate can't have three decimals.** 0.075% only gets "This isn't valid."
- **The built page doesn't run from a file.** It says to put it on a web server. The brief says "with
  no server", and README.md doesn't say that the site has to be hosted.
