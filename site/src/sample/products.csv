product,department,unit_cost,case_size,opening_cases,fixture,meters_needed,collections
Breakfast tea,Grocery,1.85,12,3,shelf,10,Everyday basics
Baked beans,Grocery,0.48,24,3,shelf,10,Everyday basics; Student staples
Porridge oats,Grocery,0.95,12,2,shelf,10,Everyday basics; Scottish larder
Spring water,Drinks,0.22,24,5,shelf,10,Everyday basics; Beach days; Food to go; Hill and trail
Whole milk,Chilled,0.92,12,4,chiller,2,Everyday basics
Mature cheddar,Chilled,2.40,10,2,chiller,2,Everyday basics; Deli counter
Garden peas,Frozen,0.85,12,2,freezer,1,Everyday basics; Family freezer
Plasters,Health,1.10,10,1,shelf,10,Everyday basics; Hill and trail
Sun cream SPF 50,Health,3.90,12,3,shelf,20,Beach days; Hill and trail
Bucket and spade,Leisure,1.60,12,2,shelf,40,Beach days
Beach towel,Leisure,5.20,8,2,shelf,50,Beach days; Watersports
Striped windbreak,Leisure,9.50,4,3,shelf,80,Beach days
Crab line,Leisure,0.90,20,1,shelf,30,Beach days
Seaside rock,Grocery,0.35,48,1,shelf,20,Beach days
Rocket lollies,Frozen,1.05,12,3,freezer,1,Beach days; Ice cream
Bodyboard,Leisure,11.00,4,3,shelf,90,Watersports
Paddleboard,Leisure,118.00,2,2,shelf,120,Watersports
Shorty wetsuit,Leisure,19.50,6,2,shelf,100,Watersports
Snorkel set,Leisure,7.40,6,2,shelf,60,Watersports
Dry bag,Leisure,4.80,10,1,shelf,40,Watersports; Hill and trail
Clotted cream ice cream,Frozen,2.60,6,4,freezer,2,Ice cream
Mango sorbet,Frozen,2.10,6,2,freezer,4,Ice cream
Choc ices,Frozen,1.20,12,2,freezer,2,Ice cream; Family freezer
Waffle cones,Grocery,0.80,16,1,shelf,30,Ice cream
Dressed crab,Chilled,4.60,6,2,chiller,10,Fish counter
Smoked mackerel,Chilled,2.20,8,2,chiller,6,Fish counter
Smoked salmon,Chilled,3.80,10,2,chiller,4,Fish counter; Deli counter; Scottish larder
King prawns,Frozen,4.10,10,2,freezer,6,Fish counter; Barbecue
Fish fingers,Frozen,1.70,12,3,freezer,3,Family freezer
Oven chips,Frozen,1.25,10,4,freezer,4,Family freezer
Stonebaked pizza,Frozen,1.90,8,4,freezer,2,Family freezer; Student staples
Roasting joint,Frozen,7.80,4,3,freezer,8,Family freezer
Marinated olives,Chilled,1.75,8,2,chiller,6,Deli counter
Pork pie,Chilled,1.30,12,2,chiller,4,Deli counter; Food to go
Farmhouse chutney,Grocery,1.95,6,2,shelf,40,Deli counter; Country kitchen
Strong bread flour,Grocery,1.05,10,2,shelf,30,Country kitchen
Preserving jars,Home,4.40,6,3,shelf,50,Country kitchen
Wildflower honey,Grocery,3.30,12,2,shelf,20,Country kitchen
Cast iron casserole,Home,24.00,2,3,shelf,80,Country kitchen
Wild bird seed,Garden,2.70,8,3,shelf,40,Country kitchen; Garden
Peat-free compost,Garden,3.20,10,3,shelf,110,Garden
Hose reel,Garden,17.50,4,2,shelf,120,Garden
Secateurs,Garden,6.10,6,2,shelf,60,Garden
Folding deckchair,Garden,15.00,4,3,shelf,100,Garden; Beach days
Lumpwood charcoal,Garden,4.30,6,4,shelf,60,Barbecue
Kettle barbecue,Garden,38.00,2,2,shelf,140,Barbecue
Pork sausages,Chilled,2.15,12,3,chiller,4,Barbecue
Chicken wrap,Chilled,1.55,8,4,chiller,6,Food to go
Sushi box,Chilled,2.70,6,3,chiller,10,Food to go
Cold brew coffee,Drinks,1.15,12,3,chiller,3,Food to go; Student staples
Pocket umbrella,Home,3.60,12,1,shelf,20,Food to go
Instant noodles,Grocery,0.32,30,3,shelf,10,Student staples
Ring binder,Home,1.10,10,2,shelf,40,Student staples
Mint cake,Grocery,0.70,24,2,shelf,10,Hill and trail
Walking socks,Leisure,4.90,12,2,shelf,40,Hill and trail
Trekking poles,Leisure,14.00,4,2,shelf,70,Hill and trail
Butter shortbread,Grocery,1.60,12,3,shelf,20,Scottish larder
Haggis,Chilled,2.30,8,2,chiller,4,Scottish larder
Tattie scones,Grocery,0.65,12,2,shelf,20,Scottish larder
Cranachan ice cream,Frozen,2.90,6,2,freezer,3,Scottish larder
