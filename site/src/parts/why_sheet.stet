// One listing in full: how it was decided, its exception, and its stock.
import icons { Icon }
import widgets/dialog
import widgets/toasts
import ../planner
import ../rules/reasons
import ../rules/records { Exception, Listing, Ruling }
import ../rules/stock { Count }
import ../wording { count }
import ./canceled_transfers { CanceledTransfers }
import ./standing { Standing }

pub view WhySheet(listing: Listing, on.close) {
  // While either is true, a click outside leaves the sheet open. Escape and Close still shut it.
  var has_unsaved_exception = false
  var has_unsaved_count = false
  var canceled: List<Text> = []

  fn recount(units: Count) {
    counted = listing
    @canceled = planner.change(work => {
      transfers = work.recount(counted, units)
      canceled_transfers.describe(work.current, transfers)
    })

    if @canceled.is_empty() { toasts.show("The count was saved.", kind: :success) }
  }

  store = planner.draft.stores.get(listing.store) else return
  product = planner.draft.products.get(listing.product) else return

  <dialog.Sheet
    side={:right}
    class="why"
    aria-label="{product.name} at {store.name}"
    on.close={if not @has_unsaved_exception and not @has_unsaved_count { on.close() }}
    on.cancel={on.close()}
  >
    <div class="title">
      <h2>
        <a href="/products/{Int(listing.product)}">{product.name}</a>
        " at "
        <a href="/stores/{Int(listing.store)}">{store.name}</a>
      </h2>
      <button class="ghost icon" aria-label="Close" autofocus on.click={on.close()}>
        <Icon name={icons.x}/>
      </button>
    </div>
    <div><Standing listing={listing}/></div>
    <Steps listing={listing}/>
    // The keys start each form over when its saved value changes, as from another tab.
    <ExceptionForm
      listing={listing}
      is_unsaved={edit @has_unsaved_exception}
      key={planner.draft.exceptions.get(listing)}
    />
    if planner.current.has_listing(listing) {
      <CountForm
        listing={listing}
        is_unsaved={edit @has_unsaved_count}
        key={planner.stock.on_hand(listing)}
        on.save={recount(value)}
      />
    }
    if not @canceled.is_empty() { <CanceledTransfers cause="count" lines={@canceled}/> }
  </dialog.Sheet>
}

view Steps(listing: Listing) {
  <ol class="steps">
    for step in reasons.steps(planner.draft, listing) {
      <li data-answer={step.answer}>
        <span role="img" aria-label={step.answer.name}>
          match step.answer {
            :yes => <Icon name={icons.check}/>
            :no => <Icon name={icons.x}/>
            :neither => <Icon name={icons.minus}/>
          }
        </span>
        <div><b>{step.question}</b><p>{step.detail}</p></div>
      </li>
    }
  </ol>
}

view ExceptionForm(listing: Listing, edit is_unsaved: Bool) {
  live saved = planner.draft.exceptions.get(listing)
  var ruling: Ruling? = @saved?.ruling
  var reason: Text = @saved?.reason else ""
  live entered = @ruling.map(it => Exception { ruling: it, reason: @reason.trim() })

  task tell_sheet {
    restart on @entered

    @is_unsaved = @entered != @saved
  }

  <form on.submit={set_exception(listing, @entered)}>
    <label>
      "Exception"
      <select value={edit @ruling}>
        <option value="">"Follow the groups"</option>
        for choice in Ruling.all { <option value={choice.name}>{choice.label}</option> }
      </select>
    </label>
    if @ruling is not none { <label>"Reason" <input value={edit @reason}/></label> }
    <div><button class="primary" disabled={@entered == @saved}>"Add to draft"</button></div>
  </form>
}

fn set_exception(listing: Listing, exception: Exception?) {
  planner.change(work => work.draft.set_exception(listing, exception))
}

view CountForm(listing: Listing, edit is_unsaved: Bool, on.save: Count) {
  live on_hand = planner.stock.on_hand(listing)
  live promised = @on_hand - planner.stock.spare(listing)
  var units: Count? = Count.of(@on_hand)

  task tell_sheet {
    restart on @units

    @is_unsaved = @units != Count.of(@on_hand)
  }

  <form on.submit={on.save(@units else return)}>
    <label>"Units in stock" <input inputmode="numeric" required value={edit @units}/></label>
    <small class="muted">
      if @promised > 0 { "Open transfers will take {count(@promised, "unit")}. " }
      "A count is saved at once, and not in the draft."
    </small>
    <div><button disabled={@units == @on_hand}>"Save count"</button></div>
  </form>
}
