// A map of the stores, with an arc for each pair that a transfer joins.
import extra/zoomable { Zoomable }
import ../planner
import ../rules/preview { Preview }
import ../rules/records { StoreId }
import ../rules/stock { Transfer }
import ./projection { Projection, height, width }

// How a store stands out. Each screen's legend says what its dots mean.
pub type Dot = gain | drop | both | blocked

// Picks out the stores that get something, lose something, or do both.
pub fn dots_for(gaining: [StoreId], dropping: [StoreId]) -> Map<StoreId, Dot> {
  var dots = Map.of(gaining, store => (store, Dot.gain))
  for store in Set.of(dropping) {
    dots[store] = if dots.has(store) { :both } else { :drop }
  }

  dots
}

pub fn preview_dots(outcome: Preview) -> Map<StoreId, Dot> {
  dots_for(outcome.gained.map(it => it.store), outcome.dropped.map(it => it.store))
}

// The children are the legend.
pub view StoreMap(
  title: Str,
  dots: Map<StoreId, Dot>,
  transfers: List<Transfer> = [],
  children: view(),
) {
  <figure class="store-map">
    <h2>{title}</h2>
    <Zoomable label="Map of the stores"><Chart dots={dots} transfers={transfers}/></Zoomable>
    <figcaption>
      children()
      if not transfers.is_empty() { <span><i class="line"></i>"Transfer"</span> }
    </figcaption>
  </figure>
}

pub view Key(dot: Dot, children: view()) {
  <span><i data-dot={dot}></i>children()</span>
}

pub view ChangeKeys() {
  <Key dot={:gain}>"Gains"</Key>
  <Key dot={:drop}>"Drops"</Key>
  <Key dot={:both}>"Both"</Key>
}

pub view Chart(dots: Map<StoreId, Dot>, transfers: List<Transfer> = []) {
  live stores = planner.draft.stores
  live projection = Projection(@stores.values())
  live trips = Set.of(transfers.map(transfer => (transfer.from, transfer.to))).keys()

  <svg viewBox="0 0 {width} {height}" aria-hidden="true">
    <path class="land" d={@projection.coast_path()}/>
    for trip in @trips key trip {
      from = @stores.get(trip.0) else continue
      to = @stores.get(trip.1) else continue
      <path class="trip" d={@projection.arc_path(from, to)}/>
    }
    for id, store in @stores {
      point = @projection.place(store)
      // The tables have the same links, so the keyboard skips these.
      <a href="/stores/{Int(id)}" aria-label={store.name} tabindex="-1">
        <circle
          cx={point.x}
          cy={point.y}
          r={if dots.has(id) { 5.5 } else { 3.0 }}
          data-dot={dots.get(id)}
          data-tip={store.name}
        />
      </a>
    }
  </svg>
}
