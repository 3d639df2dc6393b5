{"payees":[{"side":"first","key":"ann-2016-03-14","ids":"2","name":"Ann"},{"side":"first","key":"gil-2015-01-02","ids":"g","name":"Gil"},{"side":"first","key":"kit-2013-04-04","ids":"k","name":"Kit"},{"side":"first","key":"wes-2014-02-03","ids":"w","name":"Wes"},{"side":"first","key":"first-2010-01-01","ids":"1","name":"first"},{"side":"second","key":"ann-2016-03-14","ids":"2","name":"Ann"},{"side":"second","key":"second-2011-01-01","ids":"1","name":"second"}],"filed":[{"period":{"through":20756},"schools":{"first":"First school","second":"Second school"},"lines":[[0,"settled",2000,0],[1,"as_recorded",1500,0],[2,"as_recorded",1000,0],[3,"as_recorded",1500,0],[4,"as_recorded",3500,0],[5,"settled",1500,0],[6,"as_recorded",3500,0]],"by":"Jo Clerk","filed":"2027-03-01T09:00:00.000252Z"}]}
