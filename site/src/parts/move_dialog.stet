// Moves stores between groups, and shows what that would do before it's added to the draft.
import icons { Icon }
import ../planner
import ../rules/moving { Effect }
import ../rules/preview { Preview }
import ../rules/records { GroupId, StoreId }
import ../rules/register { Register }
import ../wording { count, money }
import ./dialog_button { DialogButton }
import ./picker { Picker }

// This is the option for only joining or only leaving. Real ids start at 1.
const no_group = 0

fn group_for(choice: Int?) -> GroupId? {
  planner.draft.groups.keys().first_where(id => choice == Int(id))
}

// Another tab may delete a group after it has been chosen.
fn is_on_offer(choice: Int?) -> Bool { choice == no_group or group_for(choice) is not none }

// Suggests leaving the first group that all the stores are in.
fn shared_group(stores: [StoreId]) -> Int {
  groups = planner.draft.groups.keys()
  shared = groups.first_where(group => stores.all(it => planner.draft.is_member(it, group)))
  shared.map(id => Int(id)) else no_group
}

// The dialog starts with `stores` picked.
pub view MoveButton(stores: List<StoreId>, children: view(), on.move) {
  var is_open = false

  <DialogButton title="Move stores" is_open={edit @is_open} dialog_class="roomy" class="primary">
    view label() { <Icon name={icons.arrow_right_left}/>children() }
    <MoveForm stores={stores} on.move={on.move()} on.close={@is_open = false}/>
  </DialogButton>
}

view MoveForm(stores: List<StoreId>, on.move, on.close) {
  var chosen = Set.of(stores)
  var from_choice = shared_group(stores)
  var to_choice: Int? = none
  live from = group_for(@from_choice)
  live to = group_for(@to_choice)
  live eligible = if @from is some(group) {
    planner.draft.members(group)
  } else {
    planner.draft.stores.keys()
  }

  live movers = @eligible.filter(store => @chosen.has(store))
  live offered = planner.draft.stores.filter((id, _) => @chosen.has(id) or @eligible.has(id))
  live is_ready = not @movers.is_empty()
    and is_on_offer(@from_choice)
    and is_on_offer(@to_choice)
    and @from != @to

  fn submit() {
    if not @is_ready { return }
    add_to_draft(@movers, @from, @to)
    on.move()
    on.close()
  }

  <form on.submit={submit()}>
    <div class="fields">
      <label>
        "From"
        <select value={edit @from_choice}>
          <GroupOptions/>
          <option value="{no_group}">"No group (only join)"</option>
        </select>
      </label>
      <label>
        "To"
        <select value={edit @to_choice}>
          <option value="">"Choose a group"</option>
          <GroupOptions/>
          <option value="{no_group}">"No group (only leave)"</option>
        </select>
      </label>
    </div>
    <Picker
      label="Stores to move"
      names={@offered.map((id, store) => (id, "{store.name}"))}
      chosen={@chosen}
      on.change={@chosen = value}
    />
    if @movers.size < @chosen.size {
      <p class="alert warning">
        "This skips {count(@chosen.size - @movers.size, "store")} outside the group that's being left."
      </p>
    }
    if @is_ready {
      <MovePreview movers={@movers} after={moved(planner.draft, @movers, @from, @to)}/>
    } else {
      <p class="muted">"Pick some stores and a different group, and the preview appears here."</p>
    }
    <footer>
      <button type="button" on.click={on.close()}>"Cancel"</button>
      <button class="primary" disabled={not @is_ready}>"Add to draft"</button>
    </footer>
  </form>
}

pub view GroupOptions() {
  for id, group in planner.draft.groups { <option value="{Int(id)}">{group.name}</option> }
}

fn moved(take register: Register, stores: [StoreId], from: GroupId?, to: GroupId?) -> Register {
  register.move_stores(stores, from, to)
  register
}

fn add_to_draft(stores: [StoreId], from: GroupId?, to: GroupId?) {
  planner.change(work => work.draft.move_stores(stores, from, to))
}

// The transfers are for the whole draft, since one move's leftovers may be another's opening stock.
view MovePreview(movers: List<StoreId>, after: Register) {
  live alone = moving.figures(planner.draft, after, planner.stock)
  live whole = Preview(planner.current, after, planner.stock, planner.reach).totals(after)

  <dl class="stats">
    <div>
      <dt>"Opening stock"</dt>
      <dd class="gain">{money(@alone.opening)}</dd>
      <dd>"{count(@alone.gained, "listing")} gained"</dd>
    </div>
    <div>
      <dt>"Leftovers"</dt>
      <dd class="drop">{money(@alone.leftover)}</dd>
      <dd>"{count(@alone.dropped, "listing")} dropped"</dd>
    </div>
    <div>
      <dt>"Whole draft strands"</dt>
      <dd>{money(@whole.stranded())}</dd>
      <dd>"after {count(@whole.transfers, "transfer")}"</dd>
    </div>
  </dl>
  for effect in Effect.all {
    products = moving.affected(planner.draft, after, movers, effect)
    if products.is_empty() { continue }
    <div class="picker" data-effect={effect}>
      <span>{effect.label}</span>
      <div class="row tags">
        for it in products {
          <span class="badge {tone(effect)}">
            {it.product} if movers.size > 1 { " × {it.stores}" }
          </span>
        }
      </div>
    </div>
  }
}

table tone(effect: Effect) -> Literal {
  :gained  => "primary"
  :dropped => "dropping"
  :kept    => "muted"
  :blocked => "warning"
}
