// The screen where one lot is inspected.
import ../rules/shed { Lot }
import ./bench { Bench }
import ./bin_map { BinMap }
import ./evidence { Evidence }
import ./lot_menu { LotMenu }
import ./unequal_bins { UnequalBins }
import ./words

pub view LotScreen(lot: Lot) {
  plan = lot.inspection.plan

  <title>"{lot.name} · One More Potato"</title>
  <div class="heading">
    <hgroup>
      <h1>{lot.name}</h1>
      <p class="note">
        "{words.size_of(lot.inspection)} · {words.rate(plan.acceptable)} rot is acceptable, "
        "{words.rate(plan.unacceptable)} is not"
      </p>
    </hgroup>
    <LotMenu lot={lot}/>
  </div>
  <UnequalBins lot={lot.inspection}/>
  <div class="work">
    <Bench lot={lot}/>
    <Evidence lot={lot.inspection}/>
  </div>
  <BinMap lot={lot.inspection}/>
}
