import csv { Csv }
import icons { Icon }
import locale
import time
import ../layout { Layout }
import ../parts/download
import ../planner
import ../rules/records { Money }
import ../rules/sheets
import ../rules/workspace { AppliedDraft, Workspace }
import ../rules/write_offs { Line, WriteOff }
import ../wording { count, money }

type Entry = draft(AppliedDraft) | write_off(WriteOff)

// The sort is stable, so each write-off comes ahead of the next draft that was applied.
fn oldest_first(work: Workspace) -> List<Entry> {
  var entries = work.write_offs.map(it => (it.drafts_before, Entry.write_off(it)))
  for index, applied in work.applied { entries.push((index, :draft(applied))) }
  entries.sorted_by(it => it.0).map(it => it.1)
}

pub view History() at "/history" in Layout {
  live entries = oldest_first(planner.work).reversed()

  <title>"History"</title>
  <header>
    <hgroup>
      <h1>"History"</h1>
      <p>"Each applied draft and each write-off, with its figures as they stood that day."</p>
    </hgroup>
    <div class="row">
      <button
        disabled={planner.work.write_offs.is_empty()}
        on.click={download.offer("write-offs.csv", sheet_of(planner.work.write_offs))}
      >
        <Icon name={icons.download}/>"Export write-offs"
      </button>
    </div>
  </header>
  if @entries.is_empty() {
    <div class="empty"><Icon name={icons.history}/><p>"No draft has been applied yet."</p></div>
  }
  for index, entry in @entries key index {
    match entry {
      :draft(applied) => <DraftEntry applied={applied}/>
      :write_off(record) => <WriteOffEntry record={record}/>
    }
  }
}

view DraftEntry(applied: AppliedDraft) {
  live totals = applied.totals

  <article class="card stack">
    <h2>{locale.date_time(applied.at)}</h2>
    <ul class="changes">
      for index, change in applied.changes key index { <li>{change}</li> }
    </ul>
    <div class="row">
      <span class="badge">{count(@totals.stores, "store")}</span>
      <span class="badge">{count(@totals.transfers, "transfer")}</span>
      <span class="badge">"{money(@totals.to_order())} to order"</span>
      <span class="badge">"{money(@totals.stranded())} stranded"</span>
    </div>
  </article>
}

view WriteOffEntry(record: WriteOff) {
  <article class="card stack">
    <h2>{locale.date_time(record.at)}</h2>
    <ul class="changes"><li>"Write off stranded stock: {record.reason.label}"</li></ul>
    <div class="row">
      <span class="badge">{count(record.lines.sum(it => it.units), "unit")}</span>
      <span class="badge">"{money(record.lines.sum(it => it.value))} written off"</span>
    </div>
  </article>
}

data Row is Csv {
  date: time.Date,
  reason: Text,
  store: Text,
  product: Text,
  units: Int,
  value: Money,
}

fn sheet_of(records: [WriteOff]) -> Text {
  sheets.encode(records.flat_map(record => {
    // A browser that doesn't know its time zone gets the date in UTC.
    date = locale.local_date(record.at) else time.date(record.at)
    record.lines.map(line => {
      Line { store, product, units, value } = line
      Row { date, reason: record.reason.label, store, product, units, value }
    })
  }))
}
