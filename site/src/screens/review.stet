// What the draft would do, and the button that applies it.
import icons { Icon }
import router
import widgets/tabs
import widgets/toasts
import ../layout { Layout }
import ../parts/flow_chart { FlowChart }
import ../parts/leftover_table { LeftoverTable }
import ../parts/need_table { NeedTable }
import ../parts/reach_field { ReachField }
import ../parts/store_map { ChangeKeys, StoreMap }
import ../parts/transfer_table { TransferTable }
import ../planner
import ../wording { count }

pub view Review() at "/review" in Layout {
  <title>"Review the draft"</title>
  if planner.has_draft { <Draft/> } else { <NoDraft/> }
}

view NoDraft() {
  <h1>"Review the draft"</h1>
  <div class="empty">
    <Icon name={icons.clipboard_check}/>
    <p>"The draft is empty. Whatever you change waits here until you apply it."</p>
    <a class="button" href="/">"Attach or drop a collection"</a>
  </div>
}

view Draft() {
  live outcome = planner.outcome
  live totals = planner.totals

  <header>
    <hgroup>
      <h1>"Review the draft"</h1>
      <p>
        "{count(@totals.gained, "listing")} gained and {@totals.dropped.with_commas()} dropped, in {count(@totals.stores, "store")}. A listing is one product in one store."
      </p>
    </hgroup>
    <div class="row">
      <button class="ghost" on.click={discard()}>"Discard"</button>
      <button class="primary" on.click={apply()}>"Apply the draft"</button>
    </div>
  </header>
  <div class="beside-map">
    <div class="stack">
      <ul class="changes" aria-label="Changes">
        for index, change in planner.draft_changes key index { <li>{change}</li> }
      </ul>
      if not @outcome.withdrawn.is_empty() {
        <p class="alert warning">
          "Applying this withdraws {count(@outcome.withdrawn.size, "open transfer")} that would no longer fit the register."
          " Tell the stores that are listed under Withdrawn. The Stock screen can then look for new homes for that stock."
        </p>
      }
      <FlowChart totals={@totals}/>
      <p class="muted">"What's already stranded or on the order list isn't counted again."</p>
      <Details/>
    </div>
    <StoreMap
      title="Where stock moves"
      dots={store_map.preview_dots(@outcome)}
      transfers={@outcome.drafted}
    >
      <ReachField/>
      <ChangeKeys/>
    </StoreMap>
  </div>
}

type Detail = transfers | withdrawn | opening | stranded

view Details() {
  var chosen = Detail.transfers
  live transfers = planner.outcome.drafted
  live withdrawn = planner.outcome.withdrawn
  live needs = planner.outcome.opening
  live stranded = planner.outcome.stranded
  live offered = Detail.all.filter(it => it != :withdrawn or not @withdrawn.is_empty())
  live shown = if @offered.has(@chosen) { @chosen } else { Detail.transfers }

  <tabs.Tabs
    id="details"
    aria-label="Details"
    items={@offered}
    selected={@shown}
    on.select={@chosen = value}
  >
    view label(detail) {
      match detail {
        :transfers => "Transfers ({@transfers.size})"
        :withdrawn => "Withdrawn ({@withdrawn.size})"
        :opening => "Opening stock ({@needs.size})"
        :stranded => "Stranded ({@stranded.size})"
      }
    }
  </tabs.Tabs>
  <tabs.Panel id="details">
    match @shown {
      :transfers => <TransferTable
        register={planner.draft}
        transfers={@transfers}
        empty="This draft makes no transfers. It only sends whole cases from a store that drops a product in this draft to one within reach that gains it in this draft and needs them."
      />
      :withdrawn => <TransferTable
        register={planner.draft}
        transfers={@withdrawn}
        title="Withdrawn"
      />
      :opening => <NeedTable
        register={planner.draft}
        needs={@needs}
        empty="This draft needs no more opening stock."
      />
      :stranded => <LeftoverTable
        register={planner.draft}
        stock={planner.outcome.stock}
        reach={planner.reach}
        leftovers={@stranded}
        empty="This draft strands nothing."
      />
    }
  </tabs.Panel>
}

fn discard() {
  planner.change(work => work.draft = work.current)
  toasts.show("The draft was discarded. Undo brings it back.")
}

fn apply() {
  drafted = planner.totals.transfers
  now = Clock.now()
  planner.change(work => work.apply_draft(now))
  toasts.show("Applied, with {count(drafted, "transfer")} drafted.", kind: :success)
  router.push("/stock")
}
