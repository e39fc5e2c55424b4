// Shows the transfers that the ticked stranded stock would make, and drafts them once confirmed.
import widgets/toasts
import ../planner
import ../rules/records { Listing }
import ../rules/stock { Transfer }
import ../rules/workspace { Workspace }
import ../wording { count, money }
import ./clearing { Clearing }
import ./transfer_table { TransferTable }

pub view SendOnButton(ticked: List<Listing>, on.done) {
  var is_open = false

  fn confirm() {
    send_on(Set.of(ticked))
    @is_open = false
    on.done()
  }

  <Clearing title="Send on" class="primary" ticked={ticked} is_open={edit @is_open}>
    <Plan ticked={ticked} on.cancel={@is_open = false} on.confirm={confirm()}/>
  </Clearing>
}

view Plan(ticked: List<Listing>, on.cancel, on.confirm) {
  live transfers = would_draft(planner.work, ticked)
  live value = @transfers.sum(it => planner.current.products[it.product].cost_of(it.units()))

  if @transfers.is_empty() {
    <p>
      "Nothing can go. No store within reach needs or has room for a whole case of what's ticked."
    </p>
  } else {
    <dl class="stats">
      <div>
        <dt>"Total value"</dt>
        <dd>{money(@value)}</dd>
        <dd>{count(@transfers.sum(it => it.cases), "case")}</dd>
      </div>
      <div>
        <dt>"Transfers"</dt>
        <dd>{@transfers.size.with_commas()}</dd>
        <dd>"including {count(@transfers.count(it => it.is_top_up), "top-up")}"</dd>
      </div>
    </dl>
    <TransferTable register={planner.current} transfers={@transfers}/>
  }
  <footer>
    <button on.click={on.cancel()}>"Cancel"</button>
    <button class="primary" disabled={@transfers.is_empty()} on.click={on.confirm()}>
      "Confirm"
    </button>
  </footer>
}

fn would_draft(take work: Workspace, ticked: [Listing]) -> List<Transfer> {
  work.send_on(Set.of(ticked))
}

fn send_on(ticked: Set<Listing>) {
  drafted = planner.change(work => work.send_on(ticked))
  toasts.show("Drafted {count(drafted.size, "transfer")}.", kind: :success)
}
