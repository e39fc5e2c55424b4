import icons { Icon }
import locale
import ../layout { Layout }
import ../planner
import ../rules/workspace { AppliedDraft }
import ../wording { count, money }

pub view History() at "/history" in Layout {
  <title>"History"</title>
  <hgroup>
    <h1>"History"</h1>
    <p>"Each draft that has been applied, with its figures as they stood that day."</p>
  </hgroup>
  if planner.work.applied.is_empty() {
    <div class="empty"><Icon name={icons.history}/><p>"No draft has been applied yet."</p></div>
  }
  for index, applied in planner.work.applied.reversed() key index { <Entry applied={applied}/> }
}

view Entry(applied: AppliedDraft) {
  live totals = applied.totals

  <article class="card stack">
    <h2>{locale.date_time(applied.at)}</h2>
    <ul class="changes">
      for index, change in applied.changes key index { <li>{change}</li> }
    </ul>
    <div class="row">
      <span class="badge">{count(@totals.stores, "store")}</span>
      <span class="badge">{count(@totals.transfers, "transfer")}</span>
      <span class="badge">"{money(@totals.to_order())} to order"</span>
      <span class="badge">"{money(@totals.stranded())} stranded"</span>
    </div>
  </article>
}
