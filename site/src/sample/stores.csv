store,region,latitude,longitude,shelf,chiller,freezer,groups
Thurso,Scotland,58.59,-3.52,90,5,4,Small coastal; Scottish stores
Wick,Scotland,58.44,-3.09,45,4,4,Small coastal; Scottish stores
Ullapool,Scotland,57.90,-5.16,55,8,4,Small coastal; Walking country; Scottish stores
Tain,Scotland,57.81,-4.06,45,11,2,Small coastal; Scottish stores
Inverness,Scotland,57.48,-4.22,105,14,11,Large coastal; Walking country; Scottish stores
Elgin,Scotland,57.65,-3.32,165,14,8,Large inland; Scottish stores
Fraserburgh,Scotland,57.69,-2.01,50,11,4,Small coastal; Scottish stores
Peterhead,Scotland,57.51,-1.79,105,15,8,Large coastal; Scottish stores
Aberdeen,Scotland,57.15,-2.10,32,12,3,City express; Student towns; Scottish stores
Inverurie,Scotland,57.28,-2.38,45,6,0,Market towns; Scottish stores
Aviemore,Scotland,57.19,-3.83,125,5,3,Market towns; Walking country; Scottish stores
Ballater,Scotland,57.05,-3.04,105,5,4,Market towns; Walking country; Scottish stores
Fort William,Scotland,56.82,-5.11,115,21,13,Large inland; Walking country; Scottish stores
Mallaig,Scotland,57.00,-5.83,65,4,4,Small coastal; Walking country; Scottish stores
Portree,Scotland,57.41,-6.19,70,8,0,Small coastal; Walking country; Scottish stores
Oban,Scotland,56.41,-5.47,185,14,14,Large coastal; Scottish stores
Pitlochry,Scotland,56.70,-3.73,45,12,2,Market towns; Walking country; Scottish stores
Montrose,Scotland,56.71,-2.47,115,11,4,Small coastal; Scottish stores
Dundee,Scotland,56.46,-2.97,220,22,12,Large coastal; Student towns; Scottish stores
Perth,Scotland,56.40,-3.44,190,26,10,Large inland; Scottish stores
St Andrews,Scotland,56.34,-2.80,85,6,2,Small coastal; Student towns; Scottish stores
Stirling,Scotland,56.12,-3.94,210,19,6,Large inland; Student towns; Scottish stores
Kirkcaldy,Scotland,56.11,-3.16,190,21,13,Large coastal; Scottish stores
Edinburgh,Scotland,55.95,-3.19,60,10,3,City express; Student towns; Scottish stores
Glasgow,Scotland,55.86,-4.25,48,12,0,City express; Student towns; Scottish stores
Greenock,Scotland,55.95,-4.76,115,28,11,Large coastal; Scottish stores
Dunbar,Scotland,56.00,-2.52,65,8,2,Small coastal; Scottish stores
Ayr,Scotland,55.46,-4.63,175,25,5,Large coastal; Scottish stores
Lanark,Scotland,55.67,-3.78,50,11,4,Market towns; Scottish stores
Galashiels,Scotland,55.62,-2.81,90,8,6,Market towns; Scottish stores
Dumfries,Scotland,55.07,-3.61,155,27,14,Large inland; Scottish stores
Stranraer,Scotland,54.90,-5.03,110,4,0,Small coastal; Scottish stores
Campbeltown,Scotland,55.42,-5.61,80,10,6,Small coastal; Scottish stores
Berwick,North East,55.77,-2.01,50,3,6,Small coastal
Alnwick,North East,55.41,-1.71,85,12,6,Market towns
Blyth,North East,55.13,-1.51,110,7,6,Small coastal
Newcastle,North East,54.98,-1.61,54,13,2,City express; Student towns
Hexham,North East,54.97,-2.10,40,10,3,Market towns; Walking country
Sunderland,North East,54.91,-1.38,125,15,12,Large coastal
Durham,North East,54.78,-1.58,45,6,3,Market towns; Student towns
Hartlepool,North East,54.69,-1.21,120,19,11,Large coastal
Darlington,North East,54.52,-1.55,160,27,6,Large inland
Barnard Castle,North East,54.54,-1.92,65,10,4,Market towns; Walking country
Redcar,North East,54.62,-1.07,125,7,2,Small coastal
Carlisle,North West,54.89,-2.93,230,25,13,Large inland
Penrith,North West,54.66,-2.75,80,9,3,Market towns; Walking country
Keswick,North West,54.60,-3.13,125,8,4,Market towns; Walking country
Whitehaven,North West,54.55,-3.59,50,5,2,Small coastal
Kendal,North West,54.33,-2.75,135,19,5,Large inland; Walking country
Barrow,North West,54.11,-3.23,175,17,9,Large coastal
Morecambe,North West,54.07,-2.86,85,3,2,Small coastal
Blackpool,North West,53.82,-3.05,165,23,14,Large coastal
Preston,North West,53.76,-2.70,190,22,7,Large inland; Student towns
Burnley,North West,53.79,-2.25,210,28,14,Large inland
Southport,North West,53.65,-3.01,200,13,12,Large coastal
Wigan,North West,53.55,-2.63,235,24,11,Large inland
Manchester,North West,53.48,-2.24,54,11,0,City express; Student towns
Liverpool,North West,53.41,-2.98,60,13,3,City express; Student towns
Chester,North West,53.19,-2.89,105,18,6,Large inland
Macclesfield,North West,53.26,-2.13,70,10,2,Market towns
Crewe,North West,53.10,-2.44,55,8,4,Market towns
Whitby,Yorkshire,54.49,-0.61,45,4,0,Small coastal; Walking country
Scarborough,Yorkshire,54.28,-0.40,190,16,13,Large coastal
Bridlington,Yorkshire,54.08,-0.19,55,8,4,Small coastal
Northallerton,Yorkshire,54.34,-1.43,40,4,2,Market towns
Malton,Yorkshire,54.14,-0.80,100,5,6,Market towns
Hawes,Yorkshire,54.30,-2.20,80,8,4,Market towns; Walking country
Skipton,Yorkshire,53.96,-2.02,95,10,0,Market towns; Walking country
Harrogate,Yorkshire,53.99,-1.54,115,27,12,Large inland
York,Yorkshire,53.96,-1.08,60,11,2,City express; Student towns
Leeds,Yorkshire,53.80,-1.55,34,9,0,City express; Student towns
Hull,Yorkshire,53.74,-0.33,215,22,16,Large coastal; Student towns
Goole,Yorkshire,53.70,-0.87,80,10,6,Market towns
Huddersfield,Yorkshire,53.65,-1.78,125,28,5,Large inland
Doncaster,Yorkshire,53.52,-1.13,130,28,10,Large inland
Sheffield,Yorkshire,53.38,-1.47,38,13,0,City express; Student towns
Holyhead,Wales,53.31,-4.63,120,7,6,Small coastal
Bangor,Wales,53.23,-4.13,50,7,4,Small coastal; Student towns; Walking country
Llandudno,Wales,53.32,-3.83,155,17,10,Large coastal
Rhyl,Wales,53.32,-3.49,75,11,4,Small coastal
Wrexham,Wales,53.05,-2.99,220,28,10,Large inland
Pwllheli,Wales,52.89,-4.42,75,12,2,Small coastal
Bala,Wales,52.91,-3.60,70,5,2,Market towns; Walking country
Barmouth,Wales,52.72,-4.05,75,6,4,Small coastal; Walking country
Newtown,Wales,52.51,-3.31,115,8,6,Market towns
Aberystwyth,Wales,52.42,-4.08,100,12,9,Large coastal; Student towns
Llandrindod Wells,Wales,52.24,-3.38,115,7,2,Market towns
Cardigan,Wales,52.08,-4.66,95,10,6,Small coastal
Haverfordwest,Wales,51.80,-4.97,155,23,6,Large inland
Tenby,Wales,51.67,-4.70,55,6,0,Small coastal
Carmarthen,Wales,51.86,-4.31,175,18,10,Large inland
Brecon,Wales,51.95,-3.39,70,10,4,Market towns; Walking country
Abergavenny,Wales,51.82,-3.02,40,10,6,Market towns; Walking country
Swansea,Wales,51.62,-3.94,155,14,15,Large coastal; Student towns
Porthcawl,Wales,51.48,-3.70,55,9,6,Small coastal
Merthyr Tydfil,Wales,51.75,-3.38,220,18,12,Large inland
Cardiff,Wales,51.48,-3.18,40,11,2,City express; Student towns
Cleethorpes,Midlands,53.56,-0.03,110,24,12,Large coastal
Louth,Midlands,53.37,-0.01,100,4,6,Market towns
Skegness,Midlands,53.14,0.34,125,17,7,Large coastal
Lincoln,Midlands,53.23,-0.54,100,16,14,Large inland; Student towns
Boston,Midlands,52.98,-0.03,110,5,4,Market towns
Grantham,Midlands,52.91,-0.64,115,8,2,Market towns
Mansfield,Midlands,53.14,-1.20,185,16,5,Large inland
Bakewell,Midlands,53.21,-1.68,60,6,3,Market towns; Walking country
Stoke,Midlands,53.00,-2.18,215,16,11,Large inland
Derby,Midlands,52.92,-1.48,235,18,8,Large inland
Nottingham,Midlands,52.95,-1.15,30,10,0,City express; Student towns
Stafford,Midlands,52.81,-2.12,85,11,2,Market towns
Shrewsbury,Midlands,52.71,-2.75,220,22,9,Large inland
Lichfield,Midlands,52.68,-1.83,125,9,2,Market towns
Leicester,Midlands,52.64,-1.13,32,13,2,City express; Student towns
Stamford,Midlands,52.65,-0.48,110,12,4,Market towns
Birmingham,Midlands,52.48,-1.90,56,14,0,City express; Student towns
Coventry,Midlands,52.41,-1.51,185,16,13,Large inland; Student towns
Kettering,Midlands,52.40,-0.73,120,3,4,Market towns
Ludlow,Midlands,52.37,-2.72,65,12,0,Market towns; Walking country
Worcester,Midlands,52.19,-2.22,220,16,7,Large inland
Stratford,Midlands,52.19,-1.71,60,10,4,Market towns
Northampton,Midlands,52.24,-0.90,215,15,13,Large inland
Hereford,Midlands,52.06,-2.72,105,22,15,Large inland
Hunstanton,East,52.94,0.49,120,11,4,Small coastal
Cromer,East,52.93,1.30,115,4,4,Small coastal
Fakenham,East,52.83,0.85,45,6,2,Market towns
Wisbech,East,52.67,0.16,80,3,0,Market towns
Norwich,East,52.63,1.30,58,12,0,City express; Student towns
Great Yarmouth,East,52.61,1.73,220,14,12,Large coastal
Peterborough,East,52.57,-0.24,150,28,14,Large inland
Thetford,East,52.41,0.75,120,6,6,Market towns
Southwold,East,52.33,1.68,80,10,4,Small coastal
Ely,East,52.40,0.26,125,10,4,Market towns
Cambridge,East,52.21,0.12,44,13,2,City express; Student towns
Bury St Edmunds,East,52.25,0.71,185,18,12,Large inland
Bedford,East,52.14,-0.47,120,25,6,Large inland
Ipswich,East,52.06,1.16,160,26,10,Large inland
Felixstowe,East,51.96,1.35,50,6,4,Small coastal
Braintree,East,51.88,0.55,50,6,6,Market towns
Clacton,East,51.79,1.15,145,15,7,Large coastal
Stevenage,East,51.90,-0.20,210,23,7,Large inland
Harlow,East,51.77,0.11,140,16,12,Large inland
Southend,East,51.54,0.71,135,15,11,Large coastal
Banbury,South East,52.06,-1.34,115,5,6,Market towns
Milton Keynes,South East,52.04,-0.76,230,19,7,Large inland
Oxford,South East,51.75,-1.26,56,12,3,City express; Student towns
Aylesbury,South East,51.82,-0.81,90,9,2,Market towns
Watford,South East,51.66,-0.40,155,22,6,Large inland
Camden,South East,51.54,-0.14,52,8,2,City express; Student towns
Greenwich,South East,51.48,0.01,58,11,0,City express
Wimbledon,South East,51.42,-0.21,54,10,2,City express
Reading,South East,51.45,-0.97,180,14,6,Large inland; Student towns
Newbury,South East,51.40,-1.32,75,4,0,Market towns
Guildford,South East,51.24,-0.57,140,20,5,Large inland; Student towns
Basingstoke,South East,51.27,-1.09,220,17,9,Large inland
Winchester,South East,51.06,-1.31,60,9,6,Market towns; Student towns
Maidstone,South East,51.27,0.52,230,20,11,Large inland
Whitstable,South East,51.36,1.03,60,11,4,Small coastal
Margate,South East,51.39,1.38,190,27,16,Large coastal
Dover,South East,51.13,1.31,150,14,9,Large coastal
Ashford,South East,51.15,0.87,105,17,11,Large inland
Tunbridge Wells,South East,51.13,0.26,50,7,0,Market towns
Crawley,South East,51.11,-0.19,200,14,9,Large inland
Hastings,South East,50.85,0.57,50,12,2,Small coastal
Eastbourne,South East,50.77,0.28,110,20,6,Large coastal
Brighton,South East,50.82,-0.14,170,12,10,Large coastal; Student towns
Bognor Regis,South East,50.78,-0.68,125,9,3,Small coastal
Portsmouth,South East,50.82,-1.09,195,16,5,Large coastal; Student towns
Southampton,South East,50.91,-1.40,44,8,0,City express; Student towns
Cheltenham,South West,51.90,-2.08,140,13,7,Large inland
Stroud,South West,51.75,-2.22,70,7,6,Market towns
Swindon,South West,51.56,-1.78,145,28,8,Large inland
Bristol,South West,51.45,-2.59,48,11,0,City express; Student towns
Bath,South West,51.38,-2.36,46,10,0,City express; Student towns
Weston-super-Mare,South West,51.35,-2.98,140,13,5,Large coastal
Glastonbury,South West,51.15,-2.72,40,11,4,Market towns
Salisbury,South West,51.07,-1.79,130,28,12,Large inland
Minehead,South West,51.20,-3.48,75,10,0,Small coastal; Walking country
Ilfracombe,South West,51.21,-4.12,105,10,4,Small coastal
Taunton,South West,51.02,-3.10,230,24,13,Large inland
Yeovil,South West,50.94,-2.63,145,18,8,Large inland
Shaftesbury,South West,51.01,-2.20,90,6,6,Market towns
Bournemouth,South West,50.72,-1.88,215,16,11,Large coastal; Student towns
Weymouth,South West,50.61,-2.46,155,13,7,Large coastal
Lyme Regis,South West,50.73,-2.94,40,4,6,Small coastal
Tiverton,South West,50.90,-3.49,80,9,2,Market towns
Exeter,South West,50.72,-3.53,32,8,3,City express; Student towns
Okehampton,South West,50.74,-4.00,120,7,4,Market towns; Walking country
Bude,South West,50.83,-4.54,75,7,0,Small coastal
Torquay,South West,50.46,-3.53,170,17,7,Large coastal
Salcombe,South West,50.24,-3.77,80,10,0,Small coastal
Plymouth,South West,50.38,-4.14,140,23,10,Large coastal; Student towns
Bodmin,South West,50.47,-4.72,125,8,2,Market towns; Walking country
Newquay,South West,50.41,-5.08,105,21,8,Large coastal
Falmouth,South West,50.15,-5.07,95,5,0,Small coastal; Student towns
Penzance,South West,50.12,-5.54,90,9,0,Small coastal
