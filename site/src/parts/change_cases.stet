// Changes how many cases the one ticked transfer sends.
import calls { Edit }
import editing { Draft }
import widgets/toasts
import ../planner
import ../rules/stock { CasesRefused, Transfer }
import ../wording { count, transfer_name }
import ./dialog_button { DialogButton }

pub view ChangeCasesButton(ticked: List<Transfer>, on.done) {
  var is_open = false

  // This is kept from the click, since a search can lose the ticked row while its form is open.
  var picked: Transfer? = none

  fn finish() {
    @is_open = false
    on.done()
  }

  <DialogButton
    title="Change cases"
    is_open={edit @is_open}
    class="ghost"
    disabled={ticked.size != 1}
    on.click={@picked = ticked.first()}
  >
    if @picked is some(transfer) {
      <FormWhileOpen picked={transfer} on.cancel={@is_open = false} on.done={finish()}/>
    }
  </DialogButton>
}

// Another tab may change or close the transfer meanwhile.
view FormWhileOpen(picked: Transfer, on.cancel, on.done) {
  live numbered = planner.stock.transfers().first_where(it => it.number == picked.number)

  if @numbered is some(transfer) and transfer == (Transfer { ..picked, cases: transfer.cases }) {
    <CasesForm transfer={transfer} on.cancel={on.cancel()} on.done={on.done()}/>
  } else {
    if @numbered is none {
      <p>"No. {picked.number} is no longer open."</p>
    } else {
      <p>"That transfer was undone, and No. {picked.number} is now a different one."</p>
    }
    <footer><button on.click={on.cancel()}>"Close"</button></footer>
  }
}

view CasesForm(transfer: Transfer, on.cancel, on.done) {
  var entry = Draft.of(transfer)

  <form
    edits={edit @entry}
    key={transfer.number}
    on.submit={
      save(transfer, form)
      on.done()
    }
  >
    <p>{transfer_name(planner.current, transfer)}</p>
    <label>
      "Cases"
      <input inputmode="numeric" autofocus value={edit @entry.cases}/>
    </label>
    <small class="muted">
      "A case has {count(transfer.case_size, "unit")}. This is saved at once, and not in the draft."
    </small>
    <footer>
      <button type="button" on.click={on.cancel()}>"Cancel"</button>
      <button class="primary">"Save"</button>
    </footer>
  </form>
}

fn save(transfer: Transfer, change: Edit<Transfer>) {
  cases = change.over(transfer).cases
  planner.change(work => work.change_cases(transfer, cases)) catch CasesRefused(refusal) {
    fail calls.invalid(wording_of(refusal, transfer), field: "cases")
  }

  toasts.show("No. {transfer.number} sends {count(cases, "case")}.", kind: :success)
}

fn wording_of(refusal: CasesRefused, transfer: Transfer) -> Text {
  stores = planner.current.stores
  match refusal {
    :not_open => "No. {transfer.number} is no longer open."
    :beyond_stock(most) =>
      "{stores[transfer.from].name} can spare at most {count(most, "case")} for this transfer."
    :beyond_limits(most) => "{stores[transfer.to].name} would have more than a backup can hold. "
      + "Send at most {count(most, "case")}."
  }
}
