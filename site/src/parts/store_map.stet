// A map of the stores, with an arc for each pair that a transfer joins.
import extra/zoomable { Zoomable }
import ../planner
import ../rules/preview { Preview }
import ../rules/records { StoreId }
import ../rules/stock { Transfer }
import ./projection { Projection, height, width }

// How a store stands out. Each screen's legend says what its marks mean.
pub type Mark = gain | drop | both | blocked

// Marks the stores that get something, lose something, or do both.
pub fn marks_for(gaining: [StoreId], dropping: [StoreId]) -> Map<StoreId, Mark> {
  var marks = Map.of(gaining, store => (store, Mark.gain))
  for store in Set.of(dropping) {
    marks[store] = if marks.has(store) { :both } else { :drop }
  }

  marks
}

pub fn preview_marks(outcome: Preview) -> Map<StoreId, Mark> {
  marks_for(outcome.gained.map(it => it.store), outcome.dropped.map(it => it.store))
}

// The children are the legend.
pub view StoreMap(
  title: Str,
  marks: Map<StoreId, Mark>,
  transfers: List<Transfer> = [],
  children: view(),
) {
  <figure class="store-map">
    <h2>{title}</h2>
    <Zoomable label="Map of the stores"><Chart marks={marks} transfers={transfers}/></Zoomable>
    <figcaption>
      children()
      if not transfers.is_empty() { <span><i class="line"></i>"Transfer"</span> }
    </figcaption>
  </figure>
}

pub view Key(mark: Mark, children: view()) {
  <span><i data-mark={mark}></i>children()</span>
}

pub view ChangeKeys() {
  <Key mark={:gain}>"Gains"</Key>
  <Key mark={:drop}>"Drops"</Key>
  <Key mark={:both}>"Both"</Key>
}

pub view Chart(marks: Map<StoreId, Mark>, transfers: List<Transfer> = []) {
  live stores = planner.draft.stores
  live projection = Projection(@stores.values())
  live trips = Set.of(transfers.map(transfer => (transfer.from, transfer.to))).keys()

  <svg viewBox="0 0 {width} {height}" aria-hidden="true">
    <path class="land" d={@projection.coast_path()}/>
    for trip in @trips key trip {
      from = @stores.get(trip.0) else continue
      to = @stores.get(trip.1) else continue
      <path class="trip" d={@projection.arc_path(from, to)}/>
    }
    for id, store in @stores {
      point = @projection.place(store)
      // The tables have the same links, so the keyboard skips these.
      <a href="/stores/{Int(id)}" aria-label={store.name} tabindex="-1">
        <circle
          cx={point.x}
          cy={point.y}
          r={if marks.has(id) { 5.5 } else { 3.0 }}
          data-mark={marks.get(id)}
          data-tip={store.name}
        />
      </a>
    }
  </svg>
}
