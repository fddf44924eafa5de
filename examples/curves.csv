curve,jan,feb,mar,apr,may,jun,jul,aug,sep,oct,nov,dec
boat,0,0,200,600,1400,2000,2200,2000,1100,400,100,0
snow,3000,2500,1000,0,0,0,0,0,0,0,1000,2500
harvest,200,200,300,500,700,800,900,1400,2200,1900,700,200
