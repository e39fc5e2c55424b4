// The frame around every screen.
import icons { Icon }
import router
import widgets/dialog
import widgets/shortcuts
import widgets/toasts
import widgets/tooltips
import ./commands
import ./parts/download
import ./planner
import ./saving/guard
import ./saving/slot
import ./saving/steps
import ./saving/unreadable
import ./wording { count, money }

pub view Layout(children: view()) {
  var listener = shortcuts.Listener()

  <div
    class="shell side"
    on.keydown={
      if @listener.press(event, commands.with_keys) is some(chosen) { commands.run(chosen) }
    }
  >
    <header>
      <a class="brand" href="/"><Icon name={icons.store}/>"Assortment Register"</a>
      <nav>
        <NavLink section=""><Icon name={icons.grid_3x3}/>"Assortment"</NavLink>
        <NavLink section="groups"><Icon name={icons.layers}/>"Groups"</NavLink>
        <NavLink section="stores"><Icon name={icons.map_pin}/>"Stores"</NavLink>
        <NavLink section="products"><Icon name={icons.package}/>"Products"</NavLink>
        <NavLink section="exceptions"><Icon name={icons.flag}/>"Exceptions"</NavLink>
        <NavLink section="review"><Icon name={icons.clipboard_check}/>"Draft"</NavLink>
        <NavLink section="stock"><Icon name={icons.truck}/>"Stock"</NavLink>
        <NavLink section="history"><Icon name={icons.history}/>"History"</NavLink>
        <NavLink section="data"><Icon name={icons.database}/>"Data"</NavLink>
      </nav>
      <div class="row tools">
        <Tool label="Find a store or product" runs={:find}><Icon name={icons.search}/></Tool>
        <Tool label="Undo" runs={:undo} disabled={not steps.can_undo}>
          <Icon name={icons.undo_2}/>
        </Tool>
        <Tool label="Redo" runs={:redo} disabled={not steps.can_redo}>
          <Icon name={icons.redo_2}/>
        </Tool>
      </div>
    </header>
    <main class="flow">
      if slot.is_unreadable { <UnreadableWarning/> }
      // The slot's own notice only comes once, however many saves fail.
      if slot.is_unsaved { <UnsavedWarning/> }
      // Forms and ticks hold ids, which may name other things once everything has been replaced. So
      // the screen then starts again. Data holds none, and is where everything gets replaced.
      if current_section() == "data" {
        children()
      } else {
        <ReplacedWarning key={router.segments()}/>
        <Restartable key={slot.id_scope}>children()</Restartable>
      }
      if planner.has_draft and current_section() != "review" { <DraftBar/> }
    </main>
    if commands.is_finding {
      <shortcuts.Palette
        commands={commands.destinations()}
        on.run={commands.run(value)}
        on.close={commands.stop_finding()}
      />
    }
    <dialog.ConfirmDialog/>
    <toasts.ToastList/>
    <tooltips.Tooltips/>
  </div>
}

fn current_section() -> Text { router.segments().first() else "" }

view NavLink(section: Str, children: view()) {
  address: Href = if section.is_empty() { "/" } else { "/{section}" }

  <a href={address} aria-current={if current_section() == section { "page" }}>
    children()
  </a>
}

view Tool(label: Str, runs: commands.Action, children: view(), ...button) {
  <button class="ghost icon" aria-label={label} data-tip={label} on.click={commands.run(runs)} ...>
    children()
  </button>
}

// This is only here to take a key, which restarts its children, without adding an element.
view Restartable(children: view()) { children() }

view ReplacedWarning() {
  var opened_on = slot.id_scope
  live is_replaced = slot.id_scope != @opened_on

  task come_into_sight {
    run while @is_replaced

    Window.scroll("html", 0, 0)
  }

  if @is_replaced {
    <p class="alert warning" role="alert">
      "Everything was replaced, so any form that was open here has been closed without saving."
    </p>
  }
}

view UnreadableWarning() {
  <div class="alert danger">
    <div class="row">
      <span>"What was saved here couldn't be read, so this is the sample."</span>
      if unreadable.texts.last() is some(text) {
        <download.RescueButton text={text}>"Download what was saved"</download.RescueButton>
      }
    </div>
  </div>
}

view UnsavedWarning() {
  <div class="unsaved">
    <p class="alert danger">
      <span>
        if guard.is_left_behind {
          "Your latest changes couldn't be saved, and another tab has saved since, so you can't edit here. "
          <a href="/data">"Take a backup"</a>" to keep them, and then reload."
        } else {
          "Your latest changes couldn't be saved, and will be lost if you reload or close this tab. "
          <a href="/data">"Take a backup"</a>" to keep them."
        }
      </span>
    </p>
  </div>
}

view DraftBar() {
  live totals = planner.totals

  <aside class="draft-bar dark" aria-label="Draft">
    <p><b>"Draft"</b><small>{count(planner.draft_changes.size, "change")}</small></p>
    <p>
      <b>
        <span class="gain">"+{@totals.gained.with_commas()}"</span>" "
        <span class="drop">"−{@totals.dropped.with_commas()}"</span>
      </b>
      <small>"listings in {count(@totals.stores, "store")}"</small>
    </p>
    <p class="wide-only"><b>{money(@totals.opening)}</b><small>"opening stock"</small></p>
    <p class="wide-only"><b>{money(@totals.stranded())}</b><small>"stranded"</small></p>
    <a class="button primary end" href="/review">"Review"<Icon name={icons.arrow_right}/></a>
  </aside>
}

pub view NotFound(thing: Str) {
  <title>"Not found"</title>
  <div class="empty">
    <h1>"There's no such {thing}"</h1>
    <a href="/">"Back to the assortment"</a>
  </div>
}
