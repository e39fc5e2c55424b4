// A table's own checkbox only ticks the page that's showing, so this offers the rest.
pub view TickAll(ticked: Int, total: Int, on.click) {
  if total == 0 { return }
  <p class="muted">
    "{ticked.with_commas()} of {total.with_commas()} ticked. "
    if ticked < total {
      <button class="link" on.click={on.click()}>"Tick all"</button>
    }
  </p>
}
