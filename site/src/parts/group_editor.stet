import icons { Icon }
import ../planner
import ../rules/records { CollectionId, Group, GroupId, Label }
import ./editor { Editor, FormButtons, refuse_if_taken }
import ./picker { Picker }

// With no id, this adds a group.
pub view GroupEditor(id: GroupId?, title: Str) {
  var is_open = false

  <Editor title={title} is_open={edit @is_open} class={if id is not none { "ghost icon" }}>
    view label() {
      if id is none { <Icon name={icons.plus}/>{title} } else { <Icon name={icons.pencil}/> }
    }
    <GroupForm id={id} on.close={@is_open = false}/>
  </Editor>
}

view GroupForm(id: GroupId?, on.close) {
  live group: Group? = if id is some(known) { planner.draft.groups.get(known) } else { none }
  var collections: Set<CollectionId> = @group?.collections else Set()

  <form
    on.submit={
      save(id, @collections, form)
      on.close()
    }
  >
    <label>"Name" <input name="name" value={@group?.name}/></label>
    <Picker
      label="Its collections"
      names={planner.draft.collections.map((collection, it) => (collection, "{it.name}"))}
      chosen={edit @collections}
    />
    <FormButtons on.cancel={on.close()}>
      if id is some(known) {
        <button type="button" class="ghost danger" on.click={delete(known)}>"Delete group"</button>
      }
    </FormButtons>
  </form>
}

fn save(id: GroupId?, collections: Set<CollectionId>, name: Label) {
  refuse_if_taken(planner.draft.find_group(name), id)
  group = Group { name: name.trim(), collections }
  planner.change(work => match id {
    some(known) => work.draft.groups[known] = group
    none => _ = work.draft.add_group(group)
  })
}

fn delete(id: GroupId) { planner.change(work => work.draft.delete_group(id)) }
