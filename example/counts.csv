precinct,Red,Blue,Yellow,Green,Islanders,error_percent
Abbey Road,1412,988,402,171,12,
Castle Hill,905,1630,515,120,8,
Docks,2210,870,330,214,61,2
Ferry Island,188,240,75,31,1478,
Market Square,1327,1101,688,191,19,
Mill Lane,764,1012,590,96,5,
Old Town,1150,1345,724,188,22,0
Postal votes,2630,2418,1105,302,140,1.5
University,1034,512,480,302,17,
Westfield,842,1466,611,83,9,
Woodlands,1598,1220,903,151,14,
