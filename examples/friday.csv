session,race,distance,boat,time,crew
Mon,1,1000,Blue,3:40.0,Ann / Bea
Mon,1,1000,Red,3:42.0,Cat / Dee
Mon,2,1000,Blue,3:41.0,Cat / Bea
Mon,2,1000,Red,3:41.0,Ann / Dee
Tue,1,1000,Blue,3:40.0,Ann / Bea
Tue,1,1000,Red,3:42.8,Cat / Dee
Tue,2,1000,Blue,3:41.0,Cat / Bea
Tue,2,1000,Red,3:41.0,Ann / Dee
Wed,1,1000,Blue,3:40.0,Ann / Bea
Wed,1,1000,Red,3:42.4,Eve / Dee
Wed,2,1000,Blue,3:41.0,Eve / Bea
Wed,2,1000,Red,3:41.0,Ann / Dee
Thu,1,1000,Blue,3:40.0,Eve / Bea
Thu,1,1000,Red,3:42.4,Cat / Dee
Thu,2,1000,Blue,3:41.0,Cat / Bea
Thu,2,1000,Red,3:41.0,Eve / Dee
Fri,1,1000,Blue,3:44.0,Ann / Bea
Fri,1,1000,Red,3:42.0,Cat / Dee
Fri,2,1000,Blue,3:41.0,Cat / Bea
Fri,2,1000,Red,3:41.0,Ann / Dee
