policy,line,start,months,premium,description,curve
M1,Marine,2027-01-15,12,1000.00,Pontoon on Lake Erie,boat
M2,Marine,2027-01-20,12,2000.00,Jet ski,
L1,Liability,2027-01-01,12,600.00,Corner bakery,uniform
