// Puts a verdict into words. The listing's store and product have to be in the register.
import ./carrying { Source, sources, verdict }
import ./changes { name_list }
import ./records { Listing }
import ./register { Register }

// Gives the one fact that settles it.
pub fn summary(register: Register, listing: Listing) -> Text {
  exception = register.exceptions.get(listing)
  match verdict(register, listing) {
    :supplied | :not_supplied => supply(register, listing)
    :included | :excluded => ruling(register, listing)
    :blocked if exception is not none => "{fit(register, listing)} Its exception can't change that."
    :blocked => fit(register, listing)
    :closed => "The store is closed."
    :discontinued => "The product is discontinued."
  }
}

pub type Answer = yes | no | neither
pub data Step { key question: Text, answer: Answer, detail: Text }

// Gives all the facts, in the order in which each overrides the one before.
pub fn steps(register: Register, listing: Listing) -> List<Step> {
  is_supplied = not sources(register, listing).is_empty()
  fits = register.stores[listing.store].has_room_for(register.products[listing.product])
  excepted: Answer = match register.exceptions.get(listing)?.ruling {
    some(:include) => :yes
    some(:exclude) => :no
    none => :neither
  }

  [
    Step {
      question: "Does a collection supply it?",
      answer: yes_if(is_supplied),
      detail: supply(register, listing),
    },
    Step {
      question: "Does an exception ask for it?",
      answer: excepted,
      detail: ruling(register, listing),
    },
    Step {
      question: "Does the store have the fixture?",
      answer: yes_if(fits),
      detail: fit(register, listing),
    },
  ]
}

fn yes_if(condition: Bool) -> Answer {
  if condition { :yes } else { :no }
}

fn supply(register: Register, listing: Listing) -> Text {
  found = sources(register, listing).map(source => source_name(register, source))
  if not found.is_empty() { return "From {name_list(found)}." }

  names = register.collection_names(listing.product)
  if names.is_empty() { return "It isn't in any collection." }
  "It's only in {name_list(names)}, which this store's groups don't have."
}

fn source_name(register: Register, source: Source) -> Text {
  "{register.collections[source.collection].name} ({register.groups[source.group].name})"
}

fn ruling(register: Register, listing: Listing) -> Text {
  exception = register.exceptions.get(listing) else return "There's no exception."
  label = exception.ruling.label
  if exception.reason.is_blank() { "{label}." } else { "{label}: {exception.reason}" }
}

fn fit(register: Register, listing: Listing) -> Text {
  product = register.products[listing.product]
  meters = register.stores[listing.store].fixtures.meters_of(product.fixture)
  present = if meters == 0 { "none" } else { "{meters} m" }
  "Needs {product.meters_needed} m of {product.fixture.name}, and the store has {present}."
}
