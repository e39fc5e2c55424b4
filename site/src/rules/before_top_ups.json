{"current":{"stores":[[9,{"name":"Bay","region":"South","latitude":50,"longitude":0,"fixtures":{"shelf":80,"chiller":0,"freezer":4},"groups":[8],"is_closed":false}],[10,{"name":"Cove","region":"South","latitude":50.5,"longitude":0,"fixtures":{"shelf":49,"chiller":0,"freezer":0},"groups":[7],"is_closed":false}],[11,{"name":"Dale","region":"North","latitude":54,"longitude":0,"fixtures":{"shelf":50,"chiller":0,"freezer":2},"groups":[7],"is_closed":false}],[12,{"name":"Fell","region":"South","latitude":51,"longitude":0,"fixtures":{"shelf":20,"chiller":0,"freezer":1},"groups":[7],"is_closed":false}]],"products":[[1,{"name":"Tea","department":"Food","unit_cost":2.00,"case_size":10,"opening_cases":1,"fixture":"shelf","meters_needed":1,"is_discontinued":false}],[2,{"name":"Gelato","department":"Food","unit_cost":3.00,"case_size":6,"opening_cases":3,"fixture":"freezer","meters_needed":1,"is_discontinued":false}],[3,{"name":"Kayak","department":"Leisure","unit_cost":100.00,"case_size":2,"opening_cases":1,"fixture":"shelf","meters_needed":50,"is_discontinued":false}],[4,{"name":"Water","department":"Food","unit_cost":0.50,"case_size":10,"opening_cases":1,"fixture":"shelf","meters_needed":1,"is_discontinued":false}]],"groups":[[7,{"name":"Coastal","collections":[5,6]}],[8,{"name":"Inland","collections":[5]}]],"collections":[[5,{"name":"Basics","products":[1,4]}],[6,{"name":"Beach","products":[2,3,4]}]],"exceptions":[],"last_id":12},"draft":{"stores":[[9,{"name":"Bay","region":"South","latitude":50,"longitude":0,"fixtures":{"shelf":80,"chiller":0,"freezer":4},"groups":[8],"is_closed":false}],[10,{"name":"Cove","region":"South","latitude":50.5,"longitude":0,"fixtures":{"shelf":49,"chiller":0,"freezer":0},"groups":[7],"is_closed":false}],[11,{"name":"Dale","region":"North","latitude":54,"longitude":0,"fixtures":{"shelf":50,"chiller":0,"freezer":2},"groups":[7],"is_closed":false}],[12,{"name":"Fell","region":"South","latitude":51,"longitude":0,"fixtures":{"shelf":20,"chiller":0,"freezer":1},"groups":[7],"is_closed":false}]],"products":[[1,{"name":"Tea","department":"Food","unit_cost":2.00,"case_size":10,"opening_cases":1,"fixture":"shelf","meters_needed":1,"is_discontinued":false}],[2,{"name":"Gelato","department":"Food","unit_cost":3.00,"case_size":6,"opening_cases":3,"fixture":"freezer","meters_needed":1,"is_discontinued":false}],[3,{"name":"Kayak","department":"Leisure","unit_cost":100.00,"case_size":2,"opening_cases":1,"fixture":"shelf","meters_needed":50,"is_discontinued":false}],[4,{"name":"Water","department":"Food","unit_cost":0.50,"case_size":10,"opening_cases":1,"fixture":"shelf","meters_needed":1,"is_discontinued":false}]],"groups":[[7,{"name":"Coastal","collections":[5,6]}],[8,{"name":"Inland","collections":[5]}]],"collections":[[5,{"name":"Basics","products":[1,4]}],[6,{"name":"Beach","products":[2,3,4]}]],"exceptions":[],"last_id":12},"stock":{"counts":[[9,1,15],[9,4,20],[10,1,15],[10,4,20],[11,1,15],[11,4,20],[12,1,15],[12,4,20],[9,2,29],[9,3,5]],"transfers":[{"number":1,"product":2,"from":9,"to":12,"cases":3,"case_size":6},{"number":2,"product":2,"from":9,"to":11,"cases":1,"case_size":6},{"number":3,"product":3,"from":9,"to":11,"cases":1,"case_size":2}],"last_number":3},"reach":"anywhere","applied":[{"at":"1970-01-01T00:00:00.000Z","changes":["Move Bay from Coastal to Inland","Move Dale and Fell from Inland to Coastal"],"totals":{"stores":3,"gained":3,"dropped":2,"transfers":3,"opening":308.00,"leftover":587.00,"transferred":272.00}}]}
