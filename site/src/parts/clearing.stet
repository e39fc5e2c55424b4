// What the dialogs for sending stranded stock on and writing it off have in common.
import widgets/dialog
import ../planner
import ../rules/carrying { carries }
import ../rules/records { Listing }
import ../wording { count }

// A button that opens a dialog about the ticked rows.
pub view Clearing(
  title: Str,
  ticked: List<Listing>,
  edit is_open: Bool,
  children: view(),
  ...button,
) {
  <button disabled={ticked.is_empty()} on.click={@is_open = true} ...>{title}</button>
  if @is_open {
    <dialog.AlertDialog class="roomy clearing" aria-label={title} on.close={@is_open = false}>
      <h2>{title}</h2>
      <CarriedAgain ticked={ticked}/>
      children()
    </dialog.AlertDialog>
  }
}

view CarriedAgain(ticked: List<Listing>) {
  live carried = ticked.filter(listing => carries(planner.draft, listing))

  if @carried.is_empty() { return }
  <div class="alert warning">
    <div>
      <p>"The draft would carry {count(@carried.size, "ticked row")} again:"</p>
      <ul class="changes">
        for listing in @carried key listing { <li>{planner.current.listing_name(listing)}</li> }
      </ul>
    </div>
  </div>
}
