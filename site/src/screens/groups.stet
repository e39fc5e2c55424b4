import ../layout { Layout }
import ../parts/group_editor { GroupEditor }
import ../parts/move_dialog { MoveButton }
import ../parts/store_map { Chart, dots_for }
import ../planner
import ../rules/records { Group, GroupId }
import ../wording { count }

pub view Groups() at "/groups" in Layout {
  <title>"Groups"</title>
  <header>
    <hgroup>
      <h1>"Groups"</h1>
      <p>"A store can be in several groups, and gets the collections of them all."</p>
    </hgroup>
    <div class="row">
      <GroupEditor id={none} title="New group"/>
      <MoveButton stores={[]}>"Move stores"</MoveButton>
    </div>
  </header>
  if planner.draft.groups.is_empty() { <p class="empty">"There are no groups yet."</p> }
  <div class="groups">
    for id, group in planner.draft.groups { <GroupCard id={id} group={group}/> }
  </div>
}

view GroupCard(id: GroupId, group: Group) {
  live members = planner.draft.members(id)
  live collections = planner.draft.collections.filter((it, _) => group.collections.has(it))

  <article>
    <div class="about">
      <div class="title">
        <h2>{group.name}</h2>
        <GroupEditor id={id} title="Edit {group.name}"/>
      </div>
      <a href="/stores?group={Int(id)}">{count(@members.size, "store")}</a>
      <div class="row tags">
        if @collections.is_empty() { <span class="muted">"No collections"</span> }
        for collection, it in @collections key collection { <span class="badge">{it.name}</span> }
      </div>
    </div>
    <div class="thumbnail"><Chart dots={dots_for(@members, [])}/></div>
  </article>
}
