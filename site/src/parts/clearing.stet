// What the dialogs for sending stranded stock on and writing it off have in common.
import ../planner
import ../rules/carrying { carries }
import ../rules/records { Listing }
import ../wording { count }
import ./dialog_button { DialogButton }

// A button that opens a dialog about the ticked rows.
pub view Clearing(
  title: Str,
  ticked: List<Listing>,
  edit is_open: Bool,
  children: view(),
  ...button,
) {
  <DialogButton
    title={title}
    is_open={edit @is_open}
    dialog_class="roomy clearing"
    disabled={ticked.is_empty()}
    ...
  >
    <CarriedAgain ticked={ticked}/>
    children()
  </DialogButton>
}

view CarriedAgain(ticked: List<Listing>) {
  live carried = ticked.filter(listing => carries(planner.draft, listing))

  if @carried.is_empty() { return }
  <div class="alert warning">
    <div>
      <p>"The draft would carry {count(@carried.size, "ticked row")} again:"</p>
      <ul class="changes">
        for listing in @carried key listing { <li>{planner.current.listing_name(listing)}</li> }
      </ul>
    </div>
  </div>
}
