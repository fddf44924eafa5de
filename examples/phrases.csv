phrase,kind,curve
boat,risk,boat
boats,risk,boat
jet ski,risk,boat
seasonal boat rental,risk,boat
snow plowing,risk,snow
snow removal,risk,snow
winter boat storage,risk,snow
orchard,risk,harvest
homeowners,risk,uniform
all year,negating,
