// The screen where one lot is inspected.
import ../rules/shed { Lot }
import ../saved
import ./bench { Bench }
import ./bin_map { BinMap }
import ./evidence { Evidence }
import ./history { History }
import ./inspect_again { InspectAgain }
import ./lot_menu { LotMenu }
import ./state_tag { StateTag }
import ./unequal_bins { UnequalBins }
import ./words

// `children` is a notice. It follows the bench, since it would move the buttons if it came and went
// above them. A closed lot has no bench, so there it's above the title.
pub view LotScreen(lot: Lot, children: view()) {
  // The choices stay open on the lot as she saw it, whatever another tab does to it.
  var under_review: Lot? = none

  <title>"{lot.name} · One More Potato"</title>
  if lot.is_closed() { children() }
  <div class="heading lot-heading">
    <hgroup>
      <h1>{lot.name}</h1>
      <p class="note">
        if lot.inspection is some(current) {
          "{words.size_of(current)} · {words.rate(current.plan.acceptable)} rot is acceptable, "
          "{words.rate(current.plan.unacceptable)} is not"
        } else {
          <StateTag state={:closed}/>" {words.why_closed}"
        }
      </p>
    </hgroup>
    <LotMenu lot={lot}/>
  </div>
  if lot.inspection is some(current) {
    <div class="work">
      <Bench lot={lot} current={current} on.inspect_again={@under_review = lot}/>
      <div class="beside">
        children()
        <UnequalBins inspection={current}/>
        <Evidence inspection={current}/>
      </div>
    </div>
    <BinMap inspection={current} on.bring_back={saved.bring_back(lot, value)}/>
  }
  <History history={lot.history}/>
  if @under_review is some(seen) and seen.inspection is some(finished) {
    <InspectAgain seen={seen} finished={finished} on.close={@under_review = none}/>
  }
}
