session,race,distance,boat,time,crew
Mon,1,1000,Blue,3:40.0,Ann / Bea
Mon,1,1000,Red,3:41.2,Cat / Dee
Mon,2,1000,Blue,3:41.0,Cat / Bea
Mon,2,1000,Red,3:41.0,Ann / Dee
Tue,1,500,Blue,1:48.0,Cat / Bea
Tue,1,500,Red,1:48.1,Eve / Dee
Tue,2,500,Blue,1:49.0,Eve / Bea
Tue,2,500,Red,1:49.0,Cat / Dee
Wed,1,1000,Blue,3:40.0,Eve / Bea
Wed,1,1000,Red,3:42.0,Gil / Dee
Wed,2,1000,Blue,3:44.0,Gil / Bea
Wed,2,1000,Red,3:42.0,Eve / Dee
