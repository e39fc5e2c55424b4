// Says of each listing whether it's carried, and why.
import fields { Fields }
import extra/data_table { column }
import ../planner
import ../rules/carrying { verdict }
import ../rules/reasons
import ../rules/records { Listing }
import ../wording { count, money }
import ./standing { Standing }
import ./why_sheet { WhySheet }

// What each row is named for.
pub type Subject = product | store | both

data Row is Fields {
  listing: Listing,
  title: Text,
  name: Text,
  detail: Text,
  status: Text,
  why: Text,
  on_hand: Int,
}

fn row_for(listing: Listing, subject: Subject) -> Row {
  store = planner.draft.stores[listing.store]
  product = planner.draft.products[listing.product]
  (name, detail) = match subject {
    :product => (product.name, product.department)
    :store => (store.name, store.region)
    :both => (product.name, store.name)
  }

  status = verdict(planner.draft, listing).label
  why = reasons.summary(planner.draft, listing)
  title = planner.draft.listing_name(listing)
  Row { listing, title, name, detail, status, why, on_hand: planner.stock.on_hand(listing) }
}

pub view ListingTable(listings: List<Listing>, subject: Subject, empty: Str) {
  var opened: Listing? = none
  live columns = [
    column("name", if subject == :store { "Store" } else { "Product" }, also_shows: ["detail"]),
    column("status", "Status", filter: true),
    column("why", "Why", cell_class: "wrap"),
    column("on_hand", "In stock"),
  ]
  live rows = listings.map(listing => row_for(listing, subject))
  live table =
    data_table.table(@rows, row => row.listing.code(), @columns, default_sort: "status,name")

  <div class="stack">
    <div class="row">
      <data_table.Search table={@table}/>
      <data_table.Filter table={@table} field="status"/>
    </div>
    <data_table.Table table={@table} label="What's carried, and why" empty={empty}>
      view cell(row, field) {
        match field {
          "name" => <button
            class="plain two-lines row-link"
            aria-label={row.title}
            on.click={@opened = row.listing}
          >
            "{row.name} "<small>{row.detail}</small>
          </button>
          "status" => <Standing listing={row.listing}/>
          "why" => <span class="muted">{row.why}</span>
          else => "{@table.cell_text(row, field)}"
        }
      }
    </data_table.Table>
    <data_table.Footer table={@table}/>
    if @opened is some(listing) { <WhySheet listing={listing} on.close={@opened = none}/> }
  </div>
}

// The figures above such a table.
pub view ListingFigures(listings: List<Listing>, noun: Str) {
  live verdicts = listings.map(listing => verdict(planner.draft, listing))
  live value =
    listings.sum(it => planner.draft.products[it.product].cost_of(planner.stock.on_hand(it)))

  <dl class="stats">
    <div><dt>"Carried"</dt><dd>{count(@verdicts.count(it => it.is_carried), noun)}</dd></div>
    <div><dt>"Lacking a fixture"</dt><dd>{@verdicts.count(it => it == :blocked)}</dd></div>
    <div>
      <dt>"Exceptions"</dt><dd>{listings.count(it => planner.draft.exceptions.has(it))}</dd>
    </div>
    <div><dt>"Stock at cost"</dt><dd>{money(@value)}</dd></div>
  </dl>
}
