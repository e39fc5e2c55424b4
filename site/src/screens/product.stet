import ../layout { Layout, NotFound }
import ../parts/listing_table { ListingFigures, ListingTable }
import ../parts/store_map { Dot, Key, StoreMap }
import ../parts/product_editor { ProductEditor }
import ../planner
import ../rules/carrying { Verdict, verdict }
import ../rules/records { Product, ProductId }
import ../wording { count, money }

pub view ProductPage(id: Int) at "/products/{id}" in Layout {
  match planner.draft.products.get(ProductId(id)) {
    some(product) => <Details id={ProductId(id)} product={product}/>
    none => <NotFound thing="product"/>
  }
}

table dot_for(shown: Verdict) -> Dot? {
  :supplied                                 => :gain
  :included                                 => :both
  :blocked                                  => :blocked
  :excluded                                 => :drop
  :not_supplied or :closed or :discontinued => none
}

view Details(id: ProductId, product: Product) {
  live listings = planner.draft.listings_of(id)
  live collections = planner.draft.collection_names(id)
  live dots = Map.of_pairs(@listings.filter_map(listing => {
    dot_for(verdict(planner.draft, listing)).map(dot => (listing.store, dot))
  }))

  <title>{product.name}</title>
  <header>
    <hgroup>
      <h1>{product.name}</h1>
      <p>
        "{money(product.unit_cost)} each, {product.case_size} to a case"
        " · Opens with {count(product.opening_cases, "case")}"
        " · Takes {count(product.extra_cases, "extra case")}"
        " · Needs {product.meters_needed} m of {product.fixture.name}"
      </p>
    </hgroup>
    <div class="row"><ProductEditor id={id}/></div>
  </header>
  <div class="beside-map">
    <div class="stack">
      <div class="row tags">
        if product.is_discontinued { <span class="badge danger">"Discontinued"</span> }
        if @collections.is_empty() { <span class="muted">"It isn't in any collection."</span> }
        for name in @collections { <span class="badge">{name}</span> }
      </div>
      <ListingFigures listings={@listings} noun="store"/>
      <ListingTable listings={@listings} subject={:store} empty="There are no stores yet."/>
    </div>
    <StoreMap title="Where it's carried" dots={@dots}>
      for shown in Verdict.all {
        if dot_for(shown) is some(dot) { <Key dot={dot}>{shown.label}</Key> }
      }
    </StoreMap>
  </div>
}
