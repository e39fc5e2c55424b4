import text_search
import unicode { name_key }
import widgets/combobox { MultiSelect, Option }

const most_offered = 60

// Returns at most `limit` of the names that match the search. An exact match comes first, since no
// more typing could bring it into view.
fn shortlist(names: [Text], search: Str, limit: Size) -> List<Text> {
  typed = name_key(search)
  var found = names.filter(name => text_search.contains(name, search))
  found.sort_by(name => (name_key(name) != typed, name[..]))
  found.truncate(limit)
  found
}

// Picks several things by name. `names` has each one that can be picked, under its id.
pub view Picker<Id: Key + Copy + Owned>(
  label: Str,
  names: List<(Id, Text)>,
  chosen: Set<Id>,
  on.change: Set<Id>,
) {
  var search = ""
  live picked = names.filter(((id, _)) => chosen.has(id))
  live offered = shortlist(names.map(it => it.1), @search, most_offered + @picked.size)

  // No two things of a kind share a name, so the name serves as the option's value.
  fn choose(options: [Option]) {
    kept = names.filter(((_, name)) => options.any(option => option.value == name))
    on.change(Set.of(kept.map(((id, _)) => id)))
  }

  <div class="picker">
    <span>{label}</span>
    <MultiSelect
      aria-label={label}
      placeholder="Add…"
      chosen={@picked.map(it => option_for(it.1))}
      options={@offered.map(name => option_for(name))}
      on.search={@search = value}
      on.change={choose(value)}
    />
  </div>
}

fn option_for(name: Str) -> Option { Option { value: name, label: name } }
