import icons { Icon }
import router
import ../planner
import ../rules/register { Register }
import ../sample/sample

live untouched = sample.register()

// The example names the sample's own stores, so it's only offered while that's unchanged.
pub view ExampleOffer() {
  live is_untouched = Register { ..planner.draft, last_id: @untouched.last_id } == @untouched

  if @is_untouched and not planner.has_draft {
    <div class="example">
      <p>
        <b>"This is a sample chain."</b>" See what's stranded when 17 seaside stores change group."
      </p>
      <button class="small" on.click={draft_example()}>
        "Try that move"<Icon name={icons.arrow_right}/>
      </button>
    </div>
  }
}

fn draft_example() {
  planner.change(work => sample.regrade_coast(edit work.draft))
  router.push("/review")
}
