import ../layout { Layout }
import ../parts/listing_table { ListingTable }
import ../planner
import ../rules/carrying { verdict }
import ../wording { count }

pub view Exceptions() at "/exceptions" in Layout {
  live listings = planner.draft.exceptions.keys()
  live overruled = @listings.count(listing => verdict(planner.draft, listing) == :blocked)

  <title>"Exceptions"</title>
  <header>
    <hgroup>
      <h1>"Exceptions"</h1>
      <p>
        "Each overrides the groups for one product in one store. To make one, open a store and pick the product."
      </p>
    </hgroup>
  </header>
  if @overruled > 0 {
    <p class="alert warning">
      "A missing or short fixture overrules {count(@overruled, "exception")}."
    </p>
  }
  <ListingTable listings={@listings} subject={:both} empty="There are no exceptions."/>
}
