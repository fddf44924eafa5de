policy,line,start,months,premium,description
M-101,Marine,2027-01-04,12,1850.00,24 ft. fishing boat on Lake St. Clair
M-102,Marine,2027-01-11,12,2400.00,"Winter boat storage, heated and staffed year-round"
L-201,Liability,2027-01-15,6,990.55,Snow plowing for driveways. Office is open all year.
L-202,Liability,2027-01-20,12,640.00,Corner bakery
