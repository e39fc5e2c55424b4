// Shows the leftovers and the opening stock as two bars to the same scale. They overlap by as much
// as the transfers move from one to the other.
import ../rules/preview { Totals }
import ../rules/records { Money }
import ../wording { money }

pub view FlowChart(totals: Totals) {
  live whole = totals.leftover + totals.to_order()

  <div class="flow-chart">
    <p><span>"Leftovers that this draft adds "<b>{money(totals.leftover)}</b></span></p>
    <div class="bars" aria-hidden="true">
      <div class="bracket above" style.width="{percent(totals.leftover, @whole)}%"></div>
      <div class="bar">
        <i class="stranded" style.width="{percent(totals.stranded(), @whole)}%"></i>
        <i class="transferred" style.width="{percent(totals.transferred, @whole)}%"></i>
        <i class="ordered" style.width="{percent(totals.to_order(), @whole)}%"></i>
      </div>
      <div class="bracket below" style.width="{percent(totals.opening, @whole)}%"></div>
    </div>
    <p class="opening">
      <span>"Opening stock that this draft adds "<b>{money(totals.opening)}</b></span>
    </p>
    <dl>
      <div class="stranded"><dt>"Stranded"</dt><dd>{money(totals.stranded())}</dd></div>
      <div class="transferred"><dt>"Transferred"</dt><dd>{money(totals.transferred)}</dd></div>
      <div class="ordered"><dt>"To order"</dt><dd>{money(totals.to_order())}</dd></div>
    </dl>
  </div>
}

fn percent(part: Money, whole: Money) -> F64 {
  if whole == 0 { 0.0 } else { (1000.0 * F64(part.units) / F64(whole.units)).round() / 10.0 }
}
