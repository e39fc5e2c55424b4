// An invented chain in real British towns, so that a first visit has something to explore.
import random
import ../rules/carrying { carries }
import ../rules/records { Exception, Group, GroupId, Listing, Ruling, StoreId }
import ../rules/register { Register }
import ../rules/sheets
import ../rules/stock { Units }
import ../rules/workspace { Workspace }

const stores: Str = embed "stores.csv"
const products: Str = embed "products.csv"

const attachments = [
  (
    "Large coastal",
    "Everyday basics, Beach days, Watersports, Ice cream, Fish counter, Family freezer, Barbecue",
  ),
  ("Small coastal", "Everyday basics, Beach days, Ice cream"),
  ("Large inland", "Everyday basics, Family freezer, Deli counter, Garden, Barbecue, Ice cream"),
  ("Market towns", "Everyday basics, Country kitchen, Deli counter"),
  ("City express", "Everyday basics, Food to go"),
  ("Student towns", "Student staples"),
  ("Walking country", "Hill and trail"),
  ("Scottish stores", "Scottish larder"),
]

const exceptions = [
  ("Keswick", "Paddleboard", Ruling.include, "Derwentwater is a short walk away"),
  ("Bala", "Paddleboard", :include, "Asked for by the lake's sailing club"),
  ("Tenby", "Clotted cream ice cream", :include, "The manager's top request"),
  ("Bakewell", "Clotted cream ice cream", :include, "Coach parties all summer"),
  ("Berwick", "Butter shortbread", :include, "Three miles from the border"),
  ("Carlisle", "Haggis", :include, "Steady trade from over the border"),
  ("Hull", "Bodyboard", :exclude, "An estuary, with no surf"),
  ("Greenock", "Bucket and spade", :exclude, "No beach nearby"),
  ("Blackpool", "Seaside rock", :exclude, "The lease protects the shop next door"),
  ("Ludlow", "Pork pie", :exclude, "Agreed with the town's butchers"),
  ("Camden", "Lumpwood charcoal", :exclude, "Not allowed by the fire certificate"),
]

pub fn register() -> Register {
  var chain = Register {}
  for (name, _) in attachments { chain.add_group(Group { name }) }
  {
    sheets.load_products(edit chain, products)
    sheets.load_stores(edit chain, stores)
  } catch problem {
    panic("{problem.reason}")
  }

  for (name, collections) in attachments {
    for collection in collections.split_text(", ") {
      chain.attach(
        group(chain, name),
        chain.find_collection(collection) else panic("no such collection"),
      )
    }
  }

  for (town, name, ruling, reason) in exceptions {
    product = chain.find_product(name) else panic("no such product")
    chain.set_exception(
      Listing { store: store(chain, town), product },
      Exception { ruling, reason },
    )
  }

  chain
}

// Each store holds between one and two times the opening stock of all that it carries.
pub fn workspace() -> Workspace {
  chain = register()
  var rng = random.new(1), counts = Map<Listing, Units>()
  for listing in chain.listings().filter(listing => carries(chain, listing)) {
    product = chain.products[listing.product]
    opening = product.opening_cases * product.case_size
    counts[listing] = opening + rng.below(opening)
  }

  Workspace(chain, counts)
}

// Moves stores both ways, so that some drop the very products that others gain.
pub fn regrade_coast(edit chain: Register) {
  (large, small) = (group(chain, "Large coastal"), group(chain, "Small coastal"))
  shrinking = ["Peterhead", "Greenock", "Southport", "Skegness", "Torquay"]
  growing = [
    "Wick", "St Andrews", "Blyth", "Hastings", "Stranraer", "Bridlington", "Pwllheli", "Cromer",
    "Bognor Regis", "Tenby", "Bude", "Penzance",
  ]
  chain.move_stores(shrinking.map(name => store(chain, name)), large, small)
  chain.move_stores(growing.map(name => store(chain, name)), small, large)
}

fn group(chain: Register, name: Str) -> GroupId {
  chain.find_group(name) else panic("no such group")
}

fn store(chain: Register, name: Str) -> StoreId {
  chain.find_store(name) else panic("no such store")
}

test "the sample loads, and its example move moves all 17 of its stores" {
  var chain = register()
  expect (chain.stores.size, chain.products.size, chain.groups.size) == (194, 60, 8)
  regrade_coast(edit chain)
  before = register()
  expect chain.stores.count((id, it) => it != before.stores[id]) == 17
}
