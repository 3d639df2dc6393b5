{"folders":{"first":{"name":"First school","roll":[{"key":"first-2010-01-01","name":"first","born":14610,"ids":["1"],"enrollments":[{"from":20703,"share":100,"note":"","id":"1"}],"dropped_rows":[],"earlier_keys":[],"former_ids":[]},{"key":"ann-2016-03-14","name":"Ann","born":16874,"ids":["2"],"enrollments":[{"from":20703,"to":20763,"share":100,"note":"","id":"2"}],"dropped_rows":[],"earlier_keys":[],"former_ids":[]},{"key":"hal-2015-05-05","name":"Hal","born":16560,"ids":["g"],"enrollments":[{"from":20759,"share":100,"note":"","id":"g"}],"dropped_rows":[],"earlier_keys":[],"former_ids":[]},{"key":"gil-2015-01-02","name":"Gil","born":16437,"ids":[],"enrollments":[],"dropped_rows":[{"from":20703,"to":20721,"share":100,"note":"","id":"g"}],"earlier_keys":[],"former_ids":[]},{"key":"wes-2014-02-03","name":"Wes","born":16104,"ids":["w"],"enrollments":[],"dropped_rows":[{"from":20703,"to":20721,"share":100,"note":"","id":"w"}],"earlier_keys":[],"former_ids":[]},{"key":"kit-2013-04-04","name":"Kit","born":15799,"ids":["k"],"enrollments":[],"dropped_rows":[{"from":20703,"to":20728,"share":50,"note":"","id":"k"}],"earlier_keys":[],"former_ids":[]}],"calendar":{"terms":[{"span":{"from":20703,"to":20805},"weekdays":[1,2,3,4,5]}],"holidays":[{"span":{"from":20738,"to":20742},"name":"Holiday"}]},"register":{"span":{"from":20703,"to":20805},"lines":{"1":"PPPPP..PPPPP..PPPPP..PPPPP..PPPPP.........PPPPP..PPPPP..PPPPP..PPPPP..PPPPP..PPPPP..PPPPP..PPPPP..PPPPP","2":"PPPPP..PPPPP..PPPPP..PPPPP..AAAAA.........AAAAA..AAAAA..AAAAA..........................................","g":"PPPPP..PPPPP..PPPPP.....................................PPPPP..PPPPP..PPPPP..PPPPP..PPPPP..PPPPP..PPPPP","w":"AAPPP..PPPPP..PPPPA....................................................................................","k":"PPPPP..PPPPP..PPPPP..PPPPP............................................................................."}},"closed":[]},"second":{"name":"Second school","roll":[{"key":"second-2011-01-01","name":"second","born":14975,"ids":["1"],"enrollments":[{"from":20703,"share":100,"note":"","id":"1"}],"dropped_rows":[],"earlier_keys":[],"former_ids":[]},{"key":"ann-2016-03-14","name":"Ann","born":16874,"ids":["2"],"enrollments":[{"from":20731,"share":100,"note":"","id":"2"}],"dropped_rows":[],"earlier_keys":[],"former_ids":[]}],"calendar":{"terms":[{"span":{"from":20703,"to":20805},"weekdays":[1,2,3,4,5]}],"holidays":[{"span":{"from":20745,"to":20749},"name":"Holiday"}]},"register":{"span":{"from":20703,"to":20805},"lines":{"1":"PPPPP..PPPPP..PPPPP..PPPPP..PPPPP..PPPPP.........PPPPP..PPPPP..PPPPP..PPPPP..PPPPP..PPPPP..PPPPP..PPPPP","2":"............................PPPPP..PPPPP.........PPPPP..PPPPP..PPPPP..PPPPP..PPPPP..PPPPP..PPPPP..PPPPP"}},"closed":[]}},"is_sample":false,"listed":[{"side":"first","key":"kit-2013-04-04","last_seen":20728},{"side":"first","key":"wes-2014-02-03","last_seen":20720},{"side":"first","key":"gil-2015-01-02","last_seen":20721}]}
