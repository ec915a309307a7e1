session,race,distance,boat,time,crew
Mon,1,1000,Blue,3:41.0,Ann / Bea
Mon,1,1000,Red,3:43.0,Cat / Dee
Mon,2,1000,Blue,3:45.5,Cat / Bea
Mon,2,1000,Red,3:43.5,Ann / Dee
