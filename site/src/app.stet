// Each screen says which address it's at. README.md ends with a guide to the code.
import ./layout { Layout, NotFound }
import ./screens/assortment
import ./screens/exceptions
import ./screens/files
import ./screens/groups
import ./screens/history
import ./screens/product
import ./screens/products
import ./screens/review
import ./screens/stockroom
import ./screens/store
import ./screens/stores

view UnknownAddress() at else in Layout { <NotFound thing="page"/> }
