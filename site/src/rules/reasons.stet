// Puts a verdict into words. The listing's store and product have to be in the register.
import ./carrying { Source, carries, has_fixture, sources, supplies, verdict }
import ./changes { name_list }
import ./records { Listing }
import ./register { Register }

const closed = "The store is closed."
const discontinued = "The product is discontinued."

// Gives the one fact that settles it.
pub fn summary(register: Register, listing: Listing) -> Text {
  spec ruled = register.exceptions.get(listing)?.ruling
  spec is_supplied = any source: Source { supplies(register, source, listing) }
  claim if register.has_listing(listing) {
    if register.stores[listing.store].is_closed {
      result == closed
    } else if register.products[listing.product].is_discontinued {
      result == discontinued
    } else if ruled == some(:exclude) {
      result == ruling(register, listing)
    } else if (is_supplied or ruled == some(:include)) and not has_fixture(register, listing) {
      result.starts_with(fit(register, listing))
    } else if is_supplied or ruled is none {
      result == supply(register, listing)
    } else {
      result == ruling(register, listing)
    }
  }

  // Nobody reads a reason to carry a product that isn't carried, or the other way round.
  claim carries(register, listing)
    == (result.starts_with("From ") or result.starts_with("Always carry"))

  exception = register.exceptions.get(listing)
  match verdict(register, listing) {
    :supplied | :not_supplied => supply(register, listing)
    :included | :excluded => ruling(register, listing)
    :blocked if exception is not none => "{fit(register, listing)} Its exception can't change that."
    :blocked => fit(register, listing)
    :closed => closed
    :discontinued => discontinued
  }
}

pub type Answer = yes | no | neither
pub data Step { key question: Text, answer: Answer, detail: Text }

// What a reader concludes: the exception overrides the collections, and any later no overrides
// both.
spec fn reads_as_carried(shown: [Step]) -> Bool {
  if shown.size < 2 { return false }
  wanted = if shown[1].answer == :neither { shown[0].answer } else { shown[1].answer }
  wanted == :yes and every index in 2..shown.size { shown[index].answer == :yes }
}

// Gives all the facts, in the order in which each overrides the one before. That the product is
// still sold and the store is open go without saying.
pub fn steps(register: Register, listing: Listing) -> List<Step> {
  claim reads_as_carried(result) == carries(register, listing)

  // Each answer is true.
  spec ruled = register.exceptions.get(listing)?.ruling
  claim result.size >= 3
  claim (result[0].answer == :yes) == any source: Source { supplies(register, source, listing) }
  claim (result[1].answer == :yes) == (ruled == some(:include))
  claim (result[1].answer == :no) == (ruled == some(:exclude))
  claim (result[2].answer == :yes) == has_fixture(register, listing)
  claim result[3..].all(it => it.answer == :no)
  claim result[3..].any(it => it.detail == closed) == register.stores[listing.store].is_closed
  claim result[3..].any(it => it.detail == discontinued)
    == register.products[listing.product].is_discontinued

  is_supplied = not sources(register, listing).is_empty()
  fits = register.stores[listing.store].has_fixture_for(register.products[listing.product])
  excepted: Answer = match register.exceptions.get(listing)?.ruling {
    some(:include) => :yes
    some(:exclude) => :no
    none => :neither
  }

  var found: List<Step> = [
    Step {
      question: "Does a collection supply it?",
      answer: yes_if(is_supplied),
      detail: supply(register, listing),
    },
    Step {
      question: "Does an exception ask for it?",
      answer: excepted,
      detail: ruling(register, listing),
    },
    Step {
      question: "Does the store have the fixture?",
      answer: yes_if(fits),
      detail: fit(register, listing),
    },
  ]
  if register.products[listing.product].is_discontinued {
    found.push(Step { question: "Is the product still sold?", answer: :no, detail: discontinued })
  }

  if register.stores[listing.store].is_closed {
    found.push(Step { question: "Is the store open?", answer: :no, detail: closed })
  }

  found
}

fn yes_if(condition: Bool) -> Answer {
  if condition { :yes } else { :no }
}

fn supply(register: Register, listing: Listing) -> Text {
  claim if any source: Source { supplies(register, source, listing) } {
    result.starts_with("From ")
  } else {
    result.starts_with("It")
  }

  found = sources(register, listing).map(source => source_name(register, source))
  if not found.is_empty() { return "From {name_list(found)}." }

  names = register.collection_names(listing.product)
  if names.is_empty() { return "It isn't in any collection." }
  "It's only in {name_list(names)}, which this store's groups don't have."
}

fn source_name(register: Register, source: Source) -> Text {
  "{register.collections[source.collection].name} ({register.groups[source.group].name})"
}

fn ruling(register: Register, listing: Listing) -> Text {
  exception = register.exceptions.get(listing) else return "There's no exception."
  label = exception.ruling.label
  if exception.reason.is_blank() { "{label}." } else { "{label}: {exception.reason}" }
}

fn fit(register: Register, listing: Listing) -> Text {
  product = register.products[listing.product]
  meters = register.stores[listing.store].fixtures.meters_of(product.fixture)
  present = if meters == 0 { "none" } else { "{meters} m" }
  "Needs {product.meters_needed} m of {product.fixture.name}, and the store has {present}."
}
