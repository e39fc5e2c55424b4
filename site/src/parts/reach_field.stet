import ../planner
import ../rules/matching { Reach }

pub view ReachField() {
  <label class="inline-field">
    "Longest transfer"
    <select value={planner.reach} on.change={set_reach(value)}>
      for reach in Reach.all { <option value={reach.name}>{reach.label}</option> }
    </select>
  </label>
}

fn set_reach(reach: Reach) { planner.change(work => work.reach = reach) }
