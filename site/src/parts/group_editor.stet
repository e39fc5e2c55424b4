import calls { Edit }
import editing { Draft }
import icons { Icon }
import ../planner
import ../rules/records { Group, GroupId }
import ./editor { Editor, FormButtons, refuse_if_taken }
import ./picker { Picker }

// With no id, this adds a group.
pub view GroupEditor(id: GroupId?, title: Str) {
  var is_open = false

  <Editor title={title} is_open={edit @is_open} class={if id is not none { "ghost icon" }}>
    view label() {
      if id is none { <Icon name={icons.plus}/>{title} } else { <Icon name={icons.pencil}/> }
    }
    <GroupForm id={id} on.close={@is_open = false}/>
  </Editor>
}

view GroupForm(id: GroupId?, on.close) {
  var entry = Draft.of(in_draft(id))

  <form
    edits={edit @entry}
    key={id}
    on.submit={
      save(id, form)
      on.close()
    }
  >
    <label>"Name" <input value={edit @entry.name}/></label>
    <Picker
      label="Its collections"
      names={planner.draft.collections.map((collection, it) => (collection, "{it.name}"))}
      chosen={@entry.collections.value() else Set()}
      on.change={@entry.collections.set(value)}
    />
    <FormButtons on.cancel={on.close()}>
      if id is some(known) {
        <button type="button" class="ghost danger" on.click={delete(known)}>"Delete group"</button>
      }
    </FormButtons>
  </form>
}

fn in_draft(id: GroupId?) -> Group? { planner.draft.groups.get(try id) }

fn save(id: GroupId?, change: Edit<Group?>) {
  entered = change.over(in_draft(id)) else fail editor.left_blank()
  refuse_if_taken(planner.draft.find_group(entered.name), id)
  group = Group { ..entered, name: entered.name.trim() }
  _ = planner.change(work => work.draft.save_group(id, group))
}

fn delete(id: GroupId) { planner.change(work => work.draft.delete_group(id)) }
