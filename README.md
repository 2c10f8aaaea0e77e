# Shipment Terms and Papers

A page for a forwarder's clerk who has to explain that paying for a voyage and bearing its risk can
end at different places. It draws a cargo's journey with bands for cost, risk, cover and papers,
lists each party's charges and documents, and warns when the papers would arrive after the cargo.

It runs in the browser with no server, and keeps the shipment and the desk's rules there. It's
written in Stet, whose pages are experimental.

    stet run --watch    # serves it at http://127.0.0.1:8080, and needs Node 22.15 or later
    stet test           # runs the tests, some of them in Chromium
    stet prove          # proves the claims
    stet release        # writes the site to site/dist

## Using it

- **Pick a term**, and choose the route, container, insurance, payment and release in the form. Or
  open one of the cases under it. That sets your shipment aside until you go back or discard it. If
  you change a case and open another, the changed one is set aside too, unless all that you changed
  was the date of the sale.
- **Drag the two knobs**, or use the arrow keys, to move where the cost and the risk pass. The page
  says which standard terms those points would fit.
- **Pick a stage** in the picture, or press play, to see who pays, who would lose and who holds the
  bill of lading there. Play goes on from a pause. It starts at Loading the first time, after it has
  run to the end, and after you pick a stage.
- **The list under the papers band** names each holder, with the first and last date. It's on the
  printout and in the copied explanation too.
- **The cover band is in the copied explanation too,** under "How the cargo is insured:", with a line
  for each stretch that gives its two points and the band's words.
- **Read the notices.** Most have a button that makes a change which would help.
- **The tabs** have the charges and documents, a timeline of every step, and the eleven terms side
  by side. Copy the explanation into an email, or print the page with the tab that's open.
- **Desk rules** edits the terms, routes, charges, timings and rates. Undo takes back an edit and
  what it did to the shipment, and the rules can be saved to a file for a colleague.

## The sailing date

"Ship sails" is optional. While it's empty, the cargo goes on board as soon as it could.

- **On board takes that date,** and all that follows moves with it. Alongside comes before it by the
  days that On board takes, and the steps before Alongside keep their dates.
- **The cargo waits at the origin port.** That adds no charge, and counts among the days of any
  stretch that it falls in. On the timeline, it's the gap before Alongside.
- **A date that the cargo can't make moves nothing,** since no step may come before one that it
  needs. The date stays in the field, and the page shows the earliest dates. A warning says so, with
  the first day that the cargo could be on board, on screen, in print and in the email.
- **The line of facts gives the date** with its year, and says if the cargo can't make it.
- **The date belongs to the shipment.** It stays whatever else she changes, and giving or clearing
  it changes none of her other choices. A case, or a shipment that was saved earlier, has none.
- **A half-typed date changes nothing.** That's one with a part missing, or a year of fewer than
  four digits. As with "Sale agreed", the page follows each whole date that the field shows while she
  types over an old one.
- **There's no limit on how far ahead it can be,** up to the calendar's last year, 9999.

## Releasing the cargo without the original bill

No delivery order is begun before the paper that the carrier accepts for it. That's the bill in the
buyer's hands, or one of three answers to late papers. While none of them is in use, they change no
date and no charge.

| Answer | Whose | Takes a day after | The papers band |
|-|-|-|-|
| Telex release | Seller's | The bill and, under a collection or a credit, "Buyer pays the bank" | Not yet issued, Seller, Surrendered |
| Sea waybill | Seller's | On board | Not yet issued, No original needed |
| Letter of indemnity | Buyer's | The bill and the arrival notice | As usual, but the buyer surrenders the bill on the day it comes |

- **Telex release and the waybill are kinds of release.** That document is what counts as early or
  late. The other papers travel online, and charges for Paper or Electronic don't apply. The waybill
  replaces the bill of lading in the built-in needs and the page's words.
- **The letter is a tick,** under Paper or Electronic. Under the others it's kept but does nothing.
  The letter is used only if it would be dated before the buyer has the papers. Otherwise it's
  neither listed nor charged, and the form says that it isn't needed.
- **With the letter, the late warning stays,** and says that the buyer answers to the carrier until
  the bill comes. The band stops at Unloaded, but the list of holders goes on to the surrender. The
  timeline always runs to the last step.
- **If the buyer could take the cargo without having paid, a warning says so,** and gives its value,
  on screen, in print and in the email. It always appears on open account, and never with cash in
  advance. Under a collection or a credit, it appears exactly with a waybill or a letter that's
  used, whatever the dates. The buyer's bank stands to lose under a credit, and otherwise the
  seller.
- **The late warning** gives each party's daily fees, if any. It offers each answer that would
  release the cargo sooner with nothing else changed. The button gives the release date.
- **Every button in the late warning says what it would cost her.** It adds ", unpaid" exactly when
  its shipment would have the warning above. After that, it adds ", misses the ship" exactly when the
  cargo makes its sailing now and wouldn't then.
- **Each answer has its days and waits in the desk's rules, and is a condition for charges.** Rules
  that were saved earlier gain no charges. While an answer is in use and no charge has its
  condition, a notice says that it isn't priced.
- A wait that the desk has added to the bill of lading, or for it, doesn't pass to the waybill. One
  for "Buyer has the papers" still holds under every answer, and can be added to the delivery order.

## Undo and Redo

They take back or repeat only what the edit did to this shipment, and not what it did to a case or
to another shipment.

- **A route or handover that she has picked since stays,** even if she picked the same one again, or
  in another tab. Setting a shipment aside and going back to it picks nothing.
- **Handovers that came from choosing a term follow the desk's rule for it.** Those that she had
  moved into the term before she chose it are still hers, as are those of a shipment that was saved
  with no record of where they came from.
- **The cost and the risk count separately.** If an edit moved the cost and she has since moved only
  the risk, Undo moves the cost back.

## When the routes change

- **After a file or the samples, the shipment keeps its two ports** if any of the new routes has
  them. Otherwise it takes the route that has its number, or else the first.
- **Retyping a port takes the shipment along,** and "Add a route" moves it to the new one. Neither
  gets a warning.
- **A warning names the route that she lost, and the new one,** whenever a file, the samples,
  removing a route, Undo, Redo or "Go back" leaves no route between her ports. So redoing a retyped
  port gets one. An Undo that just gives back the route from before the edit doesn't.
- **The warning goes for good** when she dismisses it, when the shipment is no longer between the
  ports that it names as new, or when the rules have the lost ports again.

## The desk's saved rules

They're never replaced as a whole unless the clerk has agreed or nothing would be lost.

- "Restore the samples" and "Load a file" ask first, unless the rules that would go are the samples
  or are the same as the new ones. A file that isn't desk rules gets an error, and no question.
- She can replace them, cancel, or save the present ones to a file, which leaves the question open.
  Escape cancels, and cancelling changes nothing. Undo brings readable rules back.
- An edit is made to the latest saved rules, whichever tab saved them. One that a full browser
  couldn't save is dropped if another tab saves meanwhile.

The page never quotes from the samples in place of saved rules without saying so.

- While the saved rules can't be read, a warning above the journey says so, and that the prices and
  dates are samples. So do the printout and the copied explanation. Having no saved rules gets no
  warning.
- She can still work on the shipment, but can't edit the rules.
- The warning offers to save the unreadable text to a file exactly as it is, "Load a file" and
  "Restore the samples". Only the last two replace that text. They always ask, and can't be undone.
- Once the saved rules can be read, from whichever tab, the warning goes and editing is back.
- Until then, the shipment is shown on the sample route that has its route's number, or else on the
  first. A file that she loads keeps the ports that are shown, so if the desk had added or renamed
  her route, she has to pick it again.

## The seller's policy

The clerk's own policy is what the seller's two fields show right after she changes either one, or
presses "Insure the seller door to door". At first she has none.

- Under a term that requires no cover, the seller has exactly her policy.
- A term that requires cover widens her policy just enough, in reach and in clauses, or buys the
  least that will do if she has none. The widening follows the handovers and the desk's rules, and
  goes when the term does.
- A policy that she picks short of the term stays as picked, with a notice, until she chooses a term
  or presses "Buy that policy".
- Each row of "Compare terms" shows what choosing it would give. The current term's row shows the
  shipment as it is, and choosing that row changes nothing.
- A shipment that was saved without a record of her choice opens as it was. Its policy is hers,
  unless it's exactly the least that its term requires.

## The rules that it keeps

The first table is proved for every shipment and every set of desk rules. It's about the plan that
the page draws (`Plan.new` in site/src/rules/plan.stet), and the lists and notices that are made from
it. Making the plan is proved never to crash. The other proofs don't rule out a crash.

Three things are only tested, for all of these rules:

- **What the page shows, prints and copies.** That includes each notice's words and sums, and turning
  a count of days from the sale into a date.
- **That each field and button makes its own change and no other,** and that it's saved.
- **The built-in meanings, which the proofs take as given.** Those are each term's handovers, who
  clears customs under it and what cover it requires, how far each kind of policy reaches, and each
  step's usual days.

| Rule | What's proved | What else is only tested |
|-|-|-|
| Every charge falls on exactly one party. | The two accounts together hold the freight, the tax, each fee that applies and a premium for each policy, once each and to the cent, and nothing else (due.stet). Daily fees count from landing to release, less the free days. No charge is negative. Each is on the account of whoever has the leg, the clearance or the policy that it goes with, or of the party that the desk names. | The working that's shown beside a charge, the order of the list, and the totals. |
| Every leg has exactly one bearer of risk. | Each leg is in one stretch of the risk band, which is the seller's before the handover and the buyer's after it. The same goes for cost. | |
| Uninsured stretches are always shown. | Each leg is in one stretch of the cover band, which says "uninsured" exactly when no policy there would pay whoever bears the risk. Each such leg is in exactly one notice, which names who would lose and takes in no insured leg. | The days in the notice, and which policy the band names where two would pay. |
| No document is scheduled before what it depends on. | No step is begun before one that it needs is done, whether that need is built in or added by the desk. The built-in needs are stated a second time, apart from the table that the schedule reads (dependencies.stet). No list has a step above one that it waits for. | The "After" line under each document. |
| With no sailing date, nothing starts later than it has to. | Each step starts at the sale, or on the day that something it waits for is done. | That no step has a built-in wait that it doesn't need. That a case, or a shipment that was saved earlier, has no sailing date. |
| The cargo waits for its ship, at no charge. | On board is on the sailing date whenever the cargo could be on board by then. Compared with no date, the same steps happen, those before Alongside keep their dates, and the rest all move by the wait. Alongside is before On board by just the days that On board takes. Both accounts are unchanged (sailing.stet). | Half-typed dates, and that the date survives a reload and "Go back". |
| A sailing that the cargo can't make gets a warning. | The warning comes exactly when the cargo couldn't be on board by the sailing date. Every date is then as it would be with no sailing date. | |
| No delivery order is begun before the paper that the carrier accepts for it. | That paper is the telex release or the waybill under those releases, the letter of indemnity if it's on the buyer's list, and otherwise the bill in the buyer's hands. The letter is on that list exactly when it's ticked under Paper or Electronic, and would be dated before the buyer has the papers. | That a telex release, waybill or letter spares the delivery order its wait for the papers. That one which isn't in use changes no date or charge. |
| If the buyer could take the cargo without having paid, the page says so. | The warning comes in exactly the cases that are given above, and names who would lose. With no warning, either the cargo doesn't leave the seller until it's paid for, or its delivery order isn't begun until the bank is paid. | |
| A telex release, waybill or letter that has no charge gets a notice. | The notice comes exactly while one is in use and the desk has no charge with its condition. | That earlier rules and shipments open unchanged. |
| A step takes the days that the desk gives it, or else its usual days. | Those are the days from the step's start to its date. The voyage and the courier take the route's days. | |
| Each document is on exactly one party's list. | Each document that the shipment calls for is listed once, and no other is listed. A permit is with whoever clears that customs, and the booking with whoever pays for the voyage. | Which party gets each of the others. |
| Late papers get a warning. | The first notice is a warning exactly when the buyer gets the papers on a later day than the ship arrives, and has the number of days between. A telex release or a waybill counts in their place, and a letter of indemnity never removes the warning. The cargo counts as held on every day from arrival to release that isn't spent handling it. | That the held days get into a notice, and at whose risk. Which ways to speed up the papers are offered, and that they help. |
| A telex release, waybill or letter is offered if it would release the cargo sooner. | The list of those offers (`sooner_releases` in advice.stet) has exactly the ones that would, with nothing else changed. | That the late warning has that list, each button's date, and "unpaid" and "misses the ship" on any of the warning's buttons. |
| The bill of lading has one holder on each day. | It has one until the cargo is unloaded or, with a letter of indemnity, until the bill is surrendered if that's later. Nobody has it before it's issued, and the buyer doesn't before it has come. With the letter, it's surrendered on the day it comes. Under telex release, the seller has it until the release. Once a waybill is issued, no original is needed. | Who has it on the way, and where the band stops. |

The second table is proved of the functions that change a shipment (`under_term` and those below it
in plan.stet, and effect.stet) or the desk's rules.

| Rule | What's proved | What else is only tested |
|-|-|-|
| A change of term, handover or seller's policy leaves the rest of the shipment alone. | Choosing a term changes only the term, the handovers and the seller's policy. The handovers become the desk's for that term, unless she has moved them to points that fit this term and not the old one. Moving a handover, or an edit to the desk that leaves the routes alone, changes at most the handovers and that policy. Picking the seller's policy changes only that. A notice's button changes only the part that the notice is about, which for late papers is the release, the letter and the payment. The record of where the handovers came from may change with them. | That a notice's button deals with the notice, as by closing an uninsured gap. |
| No change of term, handover or desk rule takes any reach or clause from the clerk's policy. | A policy is in force exactly as she picks it. Each of those changes, and "Buy that policy", remembers her pick and leaves the seller with all of it. | |
| A term that requires no cover shows exactly her policy. | That holds however many terms she has tried, and after each of the changes in the row above. | The rows of "Compare terms". |
| A term widens her policy just enough. | The seller has the smallest policy that has all of hers and meets the term, unless hers is being left short as she picked it. To meet the term, a policy has to be on the required clauses or wider, and run over each leg that the seller pays for at the buyer's risk. Where there are such legs, no more is asked. A policy that falls short always gets a notice. | That it's left short just when she picked it short. What's asked where there are no such legs. |
| Under new rules, the shipment keeps its route if it can. | After a file or the samples, it stays on its route if that's unchanged, and keeps its two ports if any route has them. Otherwise it takes the route with its number, or else the first. An edit in Desk rules does the same, except that it stays on a route whose ports are retyped. | Which names count as the same port, and all of this for a shipment that's set aside. When the warning of a lost route comes and goes. |
| Undo gives the shipment back. | Taking back an edit straight away leaves exactly the shipment that there was before it, but for the edit's mark, which the page doesn't show (sources.stet). | Several steps of Undo and Redo. |
| Undo and Redo leave what she has picked since. | A route or handover that she has just picked stays through the Undo or Redo of any edit, and so does one of hers that lacks that edit's mark. For a route, that's while the rules have it unchanged. Handovers that a term has just set follow the desk's rule for it. | That no two edits have the same mark, which is drawn at random. That it holds through later edits, cases, "Go back" and other tabs. |
| A shipment that was saved with no record of the clerk's policy opens as it was. | Working out which policy is hers changes nothing else in it. | Reading it, and whether its policy counts as hers. |
| An edit to the desk changes just what was edited. | That holds for setting a term's rule, adding or changing a charge, and setting a step's days or waits. | The other edits, undoing them, and saving and loading a file. |

So an edit can still change the shipment's ports, as "When the routes change" says. Nor does the
proof bring back a route that she had before the rules became unreadable.

Saved data and loaded files are checked at run time, as they're read, against the limits that the
proofs rely on.

Each time that the rules are saved, a check at run time stops an edit from replacing text that can't
be read. The compiler checks that the one function that does replace it is reached only through
`accept_proposal`. That only "Replace them" calls this is tested, as is when the page asks or warns.

Nothing else about the page is proved. These page tests cover it.

- A few fixed shipments are read back, and compared with answers that were worked out by hand.
  Those for the three answers are in site/src/release.tests, and those for the sailing date in
  site/src/sailing.tests.
- 132 shipments are drawn from fixed seeds, twelve under each term, most on an edited desk, and
  about half with a sailing date (site/src/drawn.tests). For 66 of them, the four bands, the list of
  holders, the dates, the notices of gaps, late papers, a missed sailing and unpaid cargo, and a
  stage are compared with a plain model (views/band.tests). For the rest, either both parties' lists
  and the copied explanation, or the timeline and "Compare terms", are compared with the plan
  (views/details.tests).
- Drawn runs of the clerk's moves compare the seller's fields with a plain model
  (site/src/store.tests). Others check that "Go back" finds all of her work (views/case_list.tests),
  and that Undo and Redo show the shipment as it was (editor/editor.tests).
- Drawn runs of edits, picks and cases compare each Undo and Redo with a diary of what she chose, and
  when (site/src/undo.tests).
- Drawn files are loaded over drawn desks, and the shipment's route and the warning are read back.
  Drawn runs of changes to the routes compare that warning with a plain model (site/src/ports.tests).
- Drawn runs of edits, Undo, loads and restores, among another tab's good and damaged saves, compare
  the saved rules, the question, the warning and the quote with a plain model
  (editor/transfer.tests).

## What it assumes

The brief leaves these open, and the owner has accepted these readings.

- The prices, taxes and sailing times are samples, and aren't quotes. The terms follow Incoterms®
  2020 in outline, and aren't legal advice. All money is in Singapore dollars.
- Days are calendar days, with no weekends or holidays, and a ship can sail on any of them. Each move
  of the cargo takes at least one. Papers that come on the same day as the ship aren't late.
- A policy covers a leg only if its holder bears the risk there. The exception is a term that has
  the seller insure for the buyer, such as CIF, where the seller's policy covers both.
- Under every term, a paper or electronic bill of lading goes from the seller to the buyer, who
  surrenders it. An electronic bill skips the courier but not the banks.
- Customs accepts copies, so the import permit doesn't wait for originals.
- Duty and tax are one percentage of the goods' value, and volume is in whole cubic meters.
- A seller's policy that met the term when the clerk picked it is widened if a handover or a desk
  rule later asks for more. Only one that she picked short is left short.
- Opening a case replaces her policy with the case's, and "Go back" restores hers. It brings back
  her handovers as she left them, and drops any changes to the case that's open.
- A case in which only the date of the sale was changed isn't set aside, since the next case keeps
  that date.
- A sailing that the cargo can't make stays in the field, moves nothing and gets a warning.
- Ports match whatever their case or the spaces around them. Where new rules have several routes
  between a shipment's ports, it takes the one with its old number, or else the first.
- A wait that the desk adds is ignored for a shipment that doesn't have the step it waits for.

## The code

site/src/rules/ has the rules, with no state or views. store.stet has the state, views/ draws it,
and editor/ edits the desk's rules. In rules/, due.stet, dependencies.stet and sailing.stet are only
for the proofs. The first two repeat the pricing and the needs on purpose, so change them too when a
rule changes.

It uses Stet's look, data tables, tabs, dialog, toasts, tooltips, icons, MultiSelect, file button and
undo. Three parts that might have fitted were left:

- widgets/range_slider, because the handovers are on separate bands, have uneven stops and can pass
  each other.
- extra/data_table's grid, because the rules' tables are short, and plain fields show at a glance
  what can be edited.
- extra/panes' divider, because it moves by pixels and a handover moves by points.
