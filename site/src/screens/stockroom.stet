// The work that applied drafts have left: transfers to ship, cases to order and stranded stock.
import icons { Icon }
import widgets/tabs
import widgets/toasts
import ../layout { Layout }
import ../parts/change_cases { ChangeCasesButton }
import ../parts/leftover_table { LeftoverTable }
import ../parts/need_table { NeedTable }
import ../parts/reach_field { ReachField }
import ../parts/send_on { SendOnButton }
import ../parts/store_map { Key, StoreMap, dots_for }
import ../parts/transfer_table { TransferTable }
import ../parts/write_off { WriteOffButton }
import ../planner
import ../rules/balance
import ../rules/marks
import ../rules/records { Listing, Money }
import ../rules/stock { Transfer }
import ../wording { count, money }

table Pile  | label: Str {
  transfers | "Transfers"
  orders    | "To order"
  stranded  | "Stranded"
}

live transfers = planner.stock.transfers()
live marked = marks.judge(planner.current, planner.stock, planner.reach).filter(it => it.has_any())
live orders = balance.orders(planner.current, planner.stock)
live stranded = balance.stranded(planner.current, planner.stock)

pub view Stockroom(edit show: Pile = :transfers) at "/stock" in Layout {
  <title>"Stock"</title>
  <header>
    <hgroup>
      <h1>"Stock"</h1>
      <p>"What's left to ship, order or clear, going by the drafts that you've applied."</p>
    </hgroup>
    <div class="row">
      <ReachField/>
      <button disabled={@stranded.is_empty() or @orders.is_empty()} on.click={find_homes()}>
        <Icon name={icons.route}/>"Find homes for stranded stock"
      </button>
    </div>
  </header>
  <div class="beside-map">
    <div class="stack">
      <Figures/>
      if not @marked.is_empty() {
        <p class="alert warning">
          "{count(@marked.size, "transfer")} {if @marked.size == 1 { "is" } else { "are" }} marked."
          " Search Transfers for “not needed” or “too far”."
        </p>
      }
      <tabs.Tabs
        id="piles"
        aria-label="Stock"
        items={Pile.all}
        selected={@show}
        on.select={@show = value}
      >
        view label(pile) { {pile.label} }
      </tabs.Tabs>
      <tabs.Panel id="piles">
        match @show {
          :transfers => <Transfers/>
          :orders => <Orders/>
          :stranded => <Stranded/>
        }
      </tabs.Panel>
    </div>
    <PileMap pile={@show}/>
  </div>
}

view Figures() {
  live products = planner.current.products
  live moving = @transfers.sum(it => @products[it.product].cost_of(it.units()))
  live ordering =
    @orders.sum(it => @products[it.listing.product].cost_of_cases(it.cases_to_order()))
  live stuck = @stranded.sum(it => @products[it.listing.product].cost_of(it.stranded()))

  <dl class="stats">
    <Figure label="Waiting to ship" value={@moving} detail={count(@transfers.size, "transfer")}/>
    <Figure
      label="Still to order"
      value={@ordering}
      detail={count(@orders.sum(it => it.cases_to_order()), "case")}
    />
    <Figure
      label="Stranded in stores"
      value={@stuck}
      detail={count(@stranded.sum(it => it.stranded()), "unit")}
    />
  </dl>
}

view Figure(label: Str, value: Money, detail: Str) {
  <div><dt>{label}</dt><dd>{money(value)}</dd><dd>{detail}</dd></div>
}

view Transfers() {
  <TransferTable
    register={planner.current}
    transfers={@transfers}
    empty="No transfers are waiting. Applying a draft makes them."
    marked={@marked}
    selectable={true}
  >
    view actions(ticked, table) {
      <ChangeCasesButton ticked={ticked} on.done={table.clear_selection()}/>
      <button class="ghost" disabled={ticked.is_empty()} on.click={cancel(ticked)}>
        "Cancel transfers"
      </button>
      <button class="primary" disabled={ticked.is_empty()} on.click={ship(ticked)}>
        "Mark as shipped"
      </button>
    }
  </TransferTable>
}

view Orders() {
  <NeedTable
    register={planner.current}
    needs={@orders}
    empty="Every store has its opening stock, or has it on the way."
    selectable={true}
  >
    view actions(ticked, _) {
      <button class="primary" disabled={ticked.is_empty()} on.click={receive(ticked)}>
        "Mark as received"
      </button>
    }
  </NeedTable>
}

view Stranded() {
  <LeftoverTable
    register={planner.current}
    stock={planner.stock}
    reach={planner.reach}
    leftovers={@stranded}
    empty="No stock is stranded."
    selectable={true}
  >
    view actions(ticked, table) {
      <WriteOffButton ticked={ticked} on.done={table.clear_selection()}/>
      <SendOnButton ticked={ticked} on.done={table.clear_selection()}/>
    }
  </LeftoverTable>
}

view PileMap(pile: Pile) {
  live dots = match pile {
    :transfers => dots_for(@transfers.map(it => it.to), @transfers.map(it => it.from))
    :orders => dots_for(@orders.map(it => it.listing.store), [])
    :stranded => dots_for([], @stranded.map(it => it.listing.store))
  }

  <StoreMap
    title={pile.label}
    dots={@dots}
    transfers={if pile == :transfers { @transfers } else { [] }}
  >
    match pile {
      :transfers => {
        <Key dot={:drop}>"Sends"</Key>
        <Key dot={:gain}>"Receives"</Key>
        <Key dot={:both}>"Both"</Key>
      }
      :orders => <Key dot={:gain}>"Needs an order"</Key>
      :stranded => <Key dot={:drop}>"Holds stranded stock"</Key>
    }
  </StoreMap>
}

fn ship(ticked: [Transfer]) {
  planner.change(work => work.ship(ticked))
  toasts.show("Shipped {count(ticked.size, "transfer")}.", kind: :success)
}

fn cancel(ticked: [Transfer]) {
  planner.change(work => work.cancel(ticked))
  toasts.show("Canceled {count(ticked.size, "transfer")}.")
}

fn receive(ticked: [Listing]) {
  planner.change(work => work.receive_orders(Set.of(ticked)))
  toasts.show("Received {count(ticked.size, "order")}.", kind: :success)
}

fn find_homes() {
  drafted = planner.change(work => work.find_homes())
  if drafted.is_empty() {
    toasts.show("No store within reach needs a whole case of what's stranded.")
  } else {
    toasts.show("Drafted {count(drafted.size, "transfer")}.", kind: :success)
  }
}
