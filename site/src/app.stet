// Shows who pays, who bears the risk and who holds the papers at every stage of a shipment.
import icons { Icon }
import widgets/toasts
import widgets/tooltips
import ./editor/transfer { ReplaceQuestion, UnreadableWarning }
import ./state/edits
import ./state/proposal
import ./state/quote
import ./state/store
import ./views/case_list { CaseList, WayBack }
import ./views/choices { Choices }
import ./views/details { Details }
import ./views/handout { HandoutButtons }
import ./views/headline { Headline, TermPicker }
import ./views/notices { Notices }
import ./views/stage { Stage }
import ./views/strip { Strip }
import ./words

// Only the question's "Replace them" can lead to this, whatever handlers are added later.
claim never uses store.overwrite_unreadable except [proposal.accept]

// Nor can a change to the rules go around the function that warns of a lost route.
claim never uses store.save_rules except [edits.adopt]

view Page() {
  <div class="app">
    <header>
      <h1><Icon name={icons.ship}/>"Shipment Terms and Papers"</h1>
      <HandoutButtons/>
    </header>
    <aside aria-label="The shipment"><Choices plan={quote.drawn_plan}/><CaseList/></aside>
    <main>
      <section class="sheet journey" id="journey" aria-label="The journey" tabindex="-1">
        <UnreadableWarning/>
        <WayBack/>
        <TermPicker plan={quote.drawn_plan}/>
        <p class="facts">{words.facts(quote.drawn_plan)}</p>
        <Headline plan={quote.drawn_plan}/>
        <Strip plan={quote.drawn_plan}/>
        <Stage plan={quote.drawn_plan}/>
      </section>
      <Notices plan={quote.drawn_plan}/>
      <Details plan={quote.drawn_plan}/>
    </main>
    <ReplaceQuestion/>
    <toasts.ToastList/>
    <tooltips.Tooltips/>
  </div>
}
