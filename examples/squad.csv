session,race,distance,boat,time,crew
Mon,1,1000,Blue,3:41.0,Ann / Bea
Mon,1,1000,Red,3:43.0,Cat / Dee
Mon,2,1000,Blue,3:45.5,Cat / Bea
Mon,2,1000,Red,3:43.5,Ann / Dee
Mon,3,1000,Blue,3:46.0,Cat / Dee
Mon,3,1000,Red,3:46.0,Ann / Bea
Tue,1,500,Blue,1:48.0,Cat / Bea
Tue,1,500,Red,1:49.0,Eve / Dee
Tue,2,500,Blue,1:49.5,Eve / Bea
Tue,2,500,Red,1:49.0,Cat / Dee
Wed,1,1000,Blue,3:44.0,Eve / Bea
Wed,1,1000,Red,3:45.0,Ann / Dee
Wed,2,1000,Blue,3:46.0,Ann / Bea
Wed,2,1000,Red,3:45.0,Eve / Dee
Wed,3,1000,Blue,3:47.0,Ann / Fay
Wed,3,1000,Red,3:44.0,Eve / Dee
