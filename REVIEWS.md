# Reviews

## 9 January 2027, of 80551a8

I drove the built page in Chromium, with a mouse, keys and touch, and tried these.

- 400 drawn shipments on edited desks, 20 of them at the largest prices and days, against a model
  written for this review. The totals, the steps' dates, the documents and the warnings of gaps, late
  papers, unpaid cargo and a missed sailing all agreed.
- Dates typed a key at a time, odd amounts and names, double clicks, and 1,000 more routes and charges.
- Cases, "Go back" and Undo in turn, two tabs, a full browser, and damaged or colleagues' files.
- The print layout, the copied explanation and a phone's screen.

Each input below starts from the first screen, with the sample rules and the sale on 1 Mar 2027.

### Bugs, worst first

**1. Undo sends her own shipment to a case's port, without a word.**

- Input: open "The ship beats its papers". In Desk rules, remove Singapore → Jakarta. Press "Go back",
  which shows her CIF Rotterdam, and then Undo.
- Right: the Jakarta route comes back, and she stays on Rotterdam, at S$3,513.00 and S$18,095.00. The
  edit did nothing to her shipment, and README.md says that what she has chosen since stays.
- Seen: her shipment becomes CIF Jakarta, at S$1,543.00 and S$10,755.00, and stays so after a reload.
- It also happens with a file. Open "Paid for, but not at risk", load the samples without their last
  two routes, go back and undo: hers now goes Hamburg → Singapore.
- And with no case. Choose Jakarta, remove that route, choose Sydney, choose Rotterdam and undo: she's
  on Jakarta again, though she chose Rotterdam since.

**2. New rules are said to lack a route that they have, and the shipment goes elsewhere.**

- Input: a colleague adds a route, Singapore → Manila, and saves the rules. The clerk adds a second
  Singapore → Jakarta route, of 4 days, and is on it. She loads the colleague's file, and replaces hers.
- Right: she goes to the file's Singapore → Jakarta, which is in the list of routes. README.md lets
  a shipment follow the only route that was edited, but nobody changed Jakarta to Manila. At the
  least, the warning must be true.
- Seen: "These rules have no route Singapore → Jakarta, so the shipment now goes Singapore → Manila."
- A shorter way to the false warning: change the first route's "To" from Rotterdam to Jakarta, and
  restore the samples. It says that they have no route Singapore → Jakarta.

**3. A case isn't set aside if only its date of sale was changed.** This one is small.

- Input: open "The ship beats its papers", move "Sale agreed" to 4 Mar, open "Nothing left to chance",
  and go back.
- Right: CIF Jakarta, agreed on 4 Mar. README.md says "If you change a case and open another, the
  changed one is set aside too."
- Seen: her first shipment, CIF Rotterdam, agreed on 1 Mar, with nothing more to go back to.

### For the owner to decide

I saw each of these. Most look deliberate, but could hurt a clerk.

- **Editing the routes moves the shipment with no warning.** On Sydney, "Add a route" puts it on the
  new one. Removing the route that it's on, new or not, puts it on Rotterdam. A file that lacks her
  route does get a warning.
- **Loading a backup over unreadable rules loses her route.** A shipment on the desk's own Singapore →
  Chennai ends up on Rotterdam, though the file has Chennai. The page only says that it loaded the
  rules. README.md names this gap.
- **A date that she never finished can be saved.** With 18 Mar in "Ship sails", type 04, 31 and 2027.
  The page says that it's invalid, but has already moved the sailing to 3 Apr, and keeps that. The
  ticket says that a half-typed date changes nothing, and README.md allows this.
- **"Go back" and "Discard" drop work without asking, and have no Undo.** With two shipments set aside,
  a double click on "Go back" loses the later one. "Discard" drops both, though the page names one.
- **In a full browser, opening a case can replace the saved shipment without saving the one that's set
  aside.** The page says that changes couldn't be saved, and also that hers was set aside. After a
  reload, it's gone. A saved shipment that can't be read gives way to a new one with no warning.
- **A letter of indemnity is charged even where it gains nothing.** For a shared container to Dubai,
  the cargo is released on 27 Mar either way. The tick adds S$250.00 and the warning of unpaid cargo.
- **The documents' dates have no year.** A sailing on 18 Mar 2028 lists the invoice on 2 Mar and the
  bill on 20 Mar, in the email too, though they're over a year apart.
- **A click can be lost in Desk rules.** Set Rotterdam's days at sea to 2, then type 30 and go straight
  to Undo. The late warning goes, the button moves from under the pointer, and the 30 stays.
- **A number over its limit only gets "This isn't valid."** The limit isn't given, as with 1000
  containers or a step of 400 days.
