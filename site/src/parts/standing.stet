import ../planner
import ../rules/carrying { Verdict, carries, verdict }
import ../rules/records { Listing }

table tone(shown: Verdict) -> Literal {
  :supplied or :included                    => "primary"
  :blocked                                  => "warning"
  :excluded                                 => "danger"
  :not_supplied or :closed or :discontinued => "muted"
}

// A listing's verdict, with a note if that's only so in the draft.
pub view Standing(listing: Listing) {
  live drafted = verdict(planner.draft, listing)

  <span class="two-lines">
    <span class="badge {tone(@drafted)}">{@drafted.label}</span>
    if @drafted.is_carried != carries(planner.current, listing) {
      <small>
        if @drafted.is_carried { " Gained in draft" } else { " Dropped in draft" }
      </small>
    }
  </span>
}
