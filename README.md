# Shipment Terms and Papers

This page is for a Singapore forwarder's clerk, who has to explain to a customer that paying for a
voyage and bearing its risk can end at different places. She describes a shipment, and the page
draws its journey with bands for cost, risk, cover and papers. It lists each party's charges and
documents, and warns when the papers would arrive after the cargo. The routes, prices and timings
are the desk's rules, which she can edit.

## Starting it, and giving a quote

The page is written in Stet, whose pages are experimental. With Node 22.15 or later, run `stet run
--watch` in this folder, and open http://127.0.0.1:8080.

The first screen has one full container worth S$80,000 going CIF from Singapore to Rotterdam, with a
letter of credit and paper release. Suppose that a customer wants to send it to Dubai.

1. Set "Sale agreed" to 1 March 2027, so that your dates match these.
2. Under "Route", choose "Singapore → Dubai, 11 days". A warning says "The papers would arrive 2
   days after the cargo.", and has four buttons:
   - "Release electronically: in time"
   - "Telex release: cargo released 24 Mar"
   - "Sea waybill: cargo released 23 Mar, unpaid"
   - "Letter of indemnity: cargo released 24 Mar, unpaid"
3. Press the first. The page now says "The papers arrive on the same day as the cargo." The seller
   pays S$2,253.00, and the buyer pays S$9,295.00.
4. Press "Copy the explanation", and paste it into an email. It begins like this.

```text
CIF Dubai (Cost, Insurance and Freight)
Singapore → Dubai · 1 container (FCL) · Goods worth S$80,000.00 · Letter of credit · Electronic release · Agreed 1 Mar 2027

The seller pays until the cargo is on the ship at its berth in Dubai. But the risk passes to the buyer 11 days earlier, once it's on board in Singapore.

- The papers arrive on the same day as the cargo. The ship is in on 21 Mar, and the buyer has the bill of lading on 21 Mar.
- Uninsured: Seller's door to Alongside. For 4 days, the seller stands to lose S$80,000.00.
- Uninsured: Landed to Unloaded. For 3 days, the buyer stands to lose S$80,000.00.
- CIP suits a container better. Under CIF, the seller still bears the risk after handing the cargo in at the depot.
```

It goes on with "How the cargo is insured:", which has a line for each stretch of the cover band,
then each holder of the papers with their dates, and both parties' charges and documents. "Print"
prints the page with the tab that's open.

The two points where the cost and the risk pass to the buyer are the *handovers*. Drag their knobs
or use the arrow keys, and the page says which terms would fit. Pick a stage in the picture, or
press play, to see who pays, who would lose and who holds the bill of lading there. Most notices
have a button that would help. The tabs have a timeline, the eleven terms side by side, and "Desk
rules", which edits the terms, routes, charges, timings and rates. Under the form are four
ready-made *cases* to show a customer.

## Putting it in front of a clerk

Run `stet release`, which writes the site to site/dist, and copy that folder's contents to the top
of a site on any static host. The page needs no server of its own, but it has to be hosted, and
doesn't run from a file. Use HTTPS, since browsers only let a secure page copy text.

Her shipment and the desk's rules are kept in her browser. She starts with sample prices, so have
her enter the desk's own under "Desk rules". "Save to a file" and "Load a file" pass those to a
colleague.

## The rules that must always hold

What's called proved here holds for every shipment and every set of desk rules. It's proved of the
plan that the page draws, the lists and notices that are made from it, and the functions that change
a shipment or the desk. Making the plan is proved never to crash, but the other proofs don't rule
out a crash. Saved data and loaded files are checked, as they're read, against the limits that the
proofs rely on.

For every rule, three things are only tested. One is what the page shows, prints and copies,
including each notice's words and sums and the calendar dates. Another is that each control makes
and saves its own change and no other. The last is the built-in meanings: each term's handovers,
customs and required cover, each policy's reach, and each step's usual days.

### From the brief

**Every charge falls on exactly one party.** It's proved that the two accounts together hold the
freight, the tax, each fee that applies and each policy's premium, once each and to the cent, and
nothing else. No charge is negative, and daily fees count from landing to release, less the free
days. Each charge falls on whoever has its leg, clearance or policy, or on the party that the desk
names. The working beside a charge, the list's order and the totals are only tested.

**Every leg has exactly one bearer of risk.** It's proved that each leg is in one stretch of the
risk band, which is the seller's before the handover and the buyer's after it. The same is proved of
the cost.

**Uninsured stretches are always shown.** It's proved that each leg is in one stretch of the cover
band, which is uninsured exactly when no policy there would pay whoever bears the risk. Each such
leg is in exactly one notice, which names who would lose and takes in no insured leg. The notice's
days, and which policy is named where two would pay, are only tested.

**No document is scheduled before what it depends on.** It's proved that no step is begun until all
that it needs is done, whether the need is built in or added by the desk, and that no list has a
step above one that it waits for. The "After" line under each document is only tested.

**Late papers get a warning.** It's proved that the warning comes, with the number of days, exactly
when the buyer gets the papers on a later day than the ship arrives. A telex release or a waybill
counts in their place, and a letter of indemnity never removes the warning. It's also proved that
the cargo counts as held on every day from arrival to release that isn't spent handling it. That
those days reach a notice, and at whose risk, is only tested.

### Dates and documents

**No step starts later or takes longer than it has to.** It's proved that, with no sailing date,
each step starts at the sale or on the day that something it waits for is done. A step takes the
desk's days, or else its usual days, and the voyage and the courier take the route's. That no
built-in wait is needless is only tested.

**The cargo waits for its ship, at no charge.** It's proved that On board falls on the date in "Ship
sails" whenever the cargo can make it. The same steps happen as with no date, those before Alongside
keep their dates, the rest move by the wait, and neither account changes. Alongside comes before On
board by just the days that On board takes. It's also proved that a sailing which the cargo can't
make moves nothing, and that a warning comes exactly then.

**Each document is on exactly one party's list.** It's proved that just the documents that the
shipment calls for are listed, once each. A permit is with whoever clears that customs, and the
booking with whoever pays for the voyage. Who gets the others is only tested.

**The bill of lading has one holder on each day.** That's proved until the cargo is unloaded or,
with a letter of indemnity, until the bill is surrendered if that's later. Nobody has it before it's
issued, and the buyer doesn't before it has come. With the letter, it's surrendered on the day it
comes. Under telex release the seller has it until the release, and once a waybill is issued no
original is needed. Who has it on the way is only tested.

### Releasing the cargo

There are three *answers* to late papers: a telex release, a sea waybill and a letter of indemnity.

**No delivery order is begun before the paper that the carrier accepts.** It's proved that the order
waits for the answer that's in use, or else for the bill in the buyer's hands. The letter is in use
exactly when it's ticked under Paper or Electronic, and would be dated before the buyer has the
papers. It's only tested that an answer spares the order its wait for the bill, and that one which
isn't in use changes no date or charge.

**If the buyer could take the cargo without paying, a warning says so.** It's proved that this
always comes on open account, and never with cash in advance. Under a collection or a credit, it
comes exactly with a waybill or a letter that's in use, whatever the dates. It says that the buyer's
bank would lose under a credit, and otherwise the seller. With no warning, it's proved that the
cargo doesn't leave the seller until it's paid for, or else that its delivery order isn't begun
until the bank is paid.

**An answer is offered if it would release the cargo sooner.** It's proved that the list of those
offers has exactly the ones that would, with nothing else changed. That the late warning shows that
list, with each release date, is only tested.

**An answer that has no charge gets a notice.** It's proved that the notice comes exactly while an
answer is in use and the desk has no charge with its condition.

### Changing the shipment

**A change leaves the rest of the shipment alone.** It's proved that choosing a term changes only
the term, the handovers and the seller's policy. The handovers become the desk's for that term,
unless she has moved them to points that fit it and not the old one. Moving a handover, or an edit
that leaves the routes alone, changes at most the handovers and that policy, and picking the policy
changes only that. A notice's button changes only what the notice is about, which for late papers is
the release, the letter and the payment. The record of where the handovers came from may change with
them. That a button deals with its notice is only tested.

**The page never takes any reach or clause from the clerk's policy.** It's proved that the seller's
policy is in force exactly as she picks it, and that the seller keeps all of it through any change
of term, handover or desk rule, and through "Buy that policy". A term that requires no cover shows
exactly her policy, however many terms she has tried.

**A term widens her policy just enough.** It's proved that the seller has the smallest policy that
has all of hers and meets the term, unless hers is being left short, and that a short policy always
gets a notice. To meet the term, it must be on the required clauses or wider, and run over each leg
that the seller pays for at the buyer's risk. It's only tested what's asked where there are no such
legs, and that a policy is left short just when she picked it short.

**Under new rules, the shipment keeps its route if it can.** It's proved that after a file or the
samples, it stays on its route if that's unchanged, and keeps its two ports if any route has them.
Otherwise it takes the route that has its number, or else the first. An edit does the same, except
that retyping a port takes the shipment along. Which names count as the same port, and all of this
for a shipment that's set aside, are only tested.

**Undo gives the shipment back, and leaves what she has picked since.** To tell the two apart, each
edit draws a random number, its *mark*, and saves it unseen on the route and on each handover that
has none yet. Picking one again clears its mark, even if she picks the same value. It's proved that
undoing an edit straight away restores the shipment exactly, but for that mark. A route or handover
that she has just picked, or one of hers that lacks the mark that the edit left, stays through any
Undo or Redo, though a route only while the rules have it unchanged. Handovers that a term has just
set follow the desk's rule for it. Longer runs, with cases and other tabs, are only tested, and two
marks differ only by chance.

### The desk's rules and saved data

**An edit changes just what was edited.** That's proved for setting a term's rule, adding or
changing a charge, and setting a step's days or waits. The other edits, undoing them, and saving and
loading a file are only tested.

**The saved rules are never replaced as a whole unless she agrees or nothing would be lost.** On
every save, a check at run time stops an edit from replacing text that can't be read. The compiler
checks that only accepting the page's question can replace it. When the page asks, and that only
"Replace them" accepts, are only tested.

**Samples never stand in for saved rules without a warning.** While the saved rules can't be read,
the screen, the printout and the email say that the prices and dates are samples. Having no saved
rules gets no warning. This is only tested.

**What an earlier version saved opens as it was.** Its rules gain no charges, and its shipment gains
no sailing date. Handovers with no record of where they came from count as hers. So does a seller's
policy with no record of her pick, unless it's exactly the least that its term requires. It's proved
that working out which policy is hers changes nothing else, and the rest is only tested.

## The other rules

Don't count on a proof of these, beyond what's said above. They include the readings that the owner
has accepted where the brief was open.

### The journey

- Days are calendar days, with no weekends or holidays, and a ship can sail on any of them. Each
  move of the cargo takes at least one.
- A policy covers a leg only if its holder bears the risk there. Under a term such as CIF, where the
  seller insures for the buyer, the seller's policy covers both.
- Under every term, a paper or electronic bill goes from the seller to the buyer, who surrenders it.
  An electronic bill skips the courier but not the banks. Customs accepts copies, so the import
  permit doesn't wait for originals.
- A wait that the desk adds is ignored for a shipment that doesn't have the step it waits for.
- A notice's "Switch to" a term that fits the handovers keeps them, even if the desk set them.
- Each row of "Compare terms" shows what choosing it would give. The present term's row shows the
  shipment as it is, and choosing it changes nothing.
- The papers band stops at Unloaded. The list of holders under it, which is printed too, goes on to
  the surrender, and the timeline runs to the last step.
- Play goes on from a pause. It starts at Loading the first time, after it has run to the end, and
  after she picks a stage.

### The sailing date

- The date is optional, and a case has none. It survives a reload, "Go back" and whatever else she
  changes, and giving or clearing it changes none of her other choices.
- The cargo does its waiting at the origin port, which is the gap before Alongside on the timeline.
  Those days count in any stretch that they fall in.
- A date that the cargo can't make stays in the field. The warning gives the first day that it could
  be on board, on screen, in print and in the email. The line of facts gives the date with its year,
  and says if it's missed.
- A date with a part missing, or a year of fewer than four digits, changes nothing.

### The answers to late papers

- A telex release is the seller's, and takes a day after the bill and any payment to the bank. A
  waybill is the seller's, and takes a day after On board. The letter is the buyer's, and takes a
  day after the bill and the arrival notice. The desk can change each one's days and waits, and make
  it a charge's condition.
- A telex release surrenders the bill. Under that or a waybill, the other papers travel online,
  charges for Paper or Electronic don't apply, and the letter's tick is kept but does nothing.
- The waybill replaces the bill in the built-in needs and in the page's words, but not in waits that
  the desk has added to or for the bill. A wait for "Buyer has the papers" holds under every answer,
  and can be added to the delivery order.
- If a ticked letter wouldn't come before the papers, the form says that it isn't needed. If it's
  used, the late warning says that the buyer answers to the carrier until the bill comes.
- The late warning gives each party's daily fees, if any. It offers electronic release, and then
  cash in advance with it, each only if the papers are still late without it and would come sooner
  with it.
- Each of its buttons adds ", unpaid" exactly when pressing it would bring the warning of unpaid
  cargo. It then adds ", misses the ship" exactly when the cargo makes its sailing now and wouldn't
  then.
- The warning of unpaid cargo gives the cargo's value, on screen, in print and in the email.

### The seller's policy

- Her policy is what the seller's two fields show right after she changes either one, or presses
  "Insure the seller door to door". At first she has none.
- A term's widening follows the handovers and the desk's rules, and goes when the term does. A
  policy that met the term when she picked it is widened if they later ask for more.
- One that she picks short stays so until she chooses a term or presses "Buy that policy".

### Cases

- Opening a case sets her shipment aside, policy and all, until she goes back or discards it. "Go
  back" restores her handovers as she left them, and drops any changes to the case.
- If she changes a case and opens another, the changed one is set aside too, unless she changed only
  the date of the sale, which the next case keeps.
- "The ship beats its papers" takes the desk's shortest route, or the higher in the list if two tie.
  The other cases take the longest.

### Undo and Redo

- They take back or repeat only what the edit did to this shipment, and not what it did to a case or
  another shipment. A pick in another tab counts as hers, but going back from a case picks nothing.
- Handovers that she had moved into a term before she chose it are still hers, and don't follow the
  desk's rule for it.
- The cost and the risk count separately. If an edit moved the cost and she has since moved only the
  risk, Undo moves the cost back.
- Dropping a knob is a pick, even where it began. A drag that Escape calls off isn't.

### When the routes change

- Ports match whatever their case or the spaces around them. If several new routes have her ports,
  she takes the one with her old number, or else the first of them.
- "Add a route" moves the shipment to the new one. Neither that nor retyping a port gets a warning.
- A warning names the lost route and the new one whenever a file, the samples, removing a route,
  Undo, Redo or "Go back" leaves no route between her ports. So redoing a retyped port gets one, but
  an Undo that just gives back the route from before the edit doesn't.
- A second such warning replaces the first. It goes for good when she dismisses it, when the
  shipment leaves the ports that it names as new, or when the rules have the lost ports again.

### Replacing the desk's rules

- "Restore the samples" and "Load a file" ask first, unless the present rules are the samples or the
  same as the new ones. A file that isn't desk rules gets an error, and no question.
- She can replace them, cancel, or save the present ones to a file, which leaves the question open.
  Escape cancels, and cancelling changes nothing. Undo brings readable rules back.
- An edit is made to the latest saved rules, whichever tab saved them, and empties the other tabs'
  Undo. One that a full browser couldn't save is dropped if another tab saves meanwhile.
- While the saved rules can't be read, she can work on the shipment but can't edit the rules. The
  warning offers to save that text to a file exactly as it is, to load a file or to restore the
  samples. The last two always ask, and can't be undone.
- The warning goes, and editing is back, once any tab has saved rules that can be read.

## Limits

- The prices, taxes and sailing times are samples, and aren't quotes. The terms follow Incoterms®
  2020 in outline, and aren't legal advice.
- All money is in Singapore dollars, duty and tax are one percentage of the goods' value, and volume
  is in whole cubic meters. A rate has at most two decimals, so 0.075% is refused.
- A number over its limit, such as 1,000 containers or a step of 400 days, only gets "This isn't
  valid.", which doesn't give the limit.
- A sailing can be as late as the year 9999, but the documents' dates have no year, even in the
  email.
- Both date fields follow each whole date that they show while she types over an old one, so a date
  that she never finished can be saved.
- A daily charge counts the days after landing, even if it goes with a leg at the origin.
- A letter of indemnity that's in use is charged even if it releases the cargo no sooner.
- "Go back" and "Discard what's set aside" don't ask, and have no Undo. Discarding drops every
  shipment that's set aside, though the page names only the latest.
- All tabs share one shipment, so quoting another customer in a second tab replaces the first quote.
- In a full browser, opening a case can replace the saved shipment without saving the one that's set
  aside, which is then gone after a reload.
- A saved shipment that can't be read gives way to a new one, with no warning.
- While the rules can't be read, the shipment is on the sample route that has its number, or else
  the first. A file that she then loads keeps those ports, so she has to pick an added or renamed
  route again.
- An optional setting whose name is misspelt in a file, such as `free_days`, gets the sample's value
  with no warning.
- A click in Desk rules can be lost, if leaving a field changes the notices and so moves the button.

## The code

`stet test` runs the tests, some of them in Chromium, and `stet prove` proves the claims. Everything
is under site/src, and starts from app.stet.

- rules/ has the rules, with no state or views. plan.stet works out all that the page shows, from
  steps.stet, schedule.stet, charges.stet and their neighbors. advice.stet finds the notices, and
  remedies.stet their buttons. changes.stet changes a shipment, and effect.stet and sources.stet say
  what Undo does to it.
- state/ has what the page remembers. store.stet keeps the shipment and the rules in the browser,
  quote.stet takes the clerk's choices, and set_aside.stet opens the cases. Every change of rules
  goes through edits.stet, which feeds history.stet for Undo and lost_route.stet for that warning.
  proposal.stet has the question before the rules are replaced.
- views/ draws the shipment, editor/ edits the desk's rules, and words.stet has shared wording.

In rules/, due.stet, dependencies.stet and sailing.stet are only for the proofs. The first two, the
spec functions and the tests' plain models say the rules a second time on purpose. Keep them apart
from the code that they check, and change them too when a rule changes.

Tests sit beside their code, and those that span the page are named for their subject, such as
undo.tests and ports.tests. They share helpers.tests, and earlier.tests has what earlier versions
saved. Fixed shipments, such as the example above, are compared with known answers. drawn.tests
draws 132 more from fixed seeds, most on edited desks, and reads back their bands, notices, lists
and emails. Drawn runs of the clerk's moves compare the seller's policy, "Go back", Undo, the lost
route and the saved rules with plain models.

The page uses Stet's look, data tables, tabs, dialog, toasts, tooltips, icons, MultiSelect, file
button and undo. It leaves out three parts that might have fitted.

- widgets/range_slider doesn't suit handovers that are on separate bands, have uneven stops and can
  pass each other.
- extra/data_table's grid isn't needed for such short tables, where plain fields show at a glance
  what can be edited.
- extra/panes' divider moves by pixels, and a handover moves by points.
