{"folders":{"first":{"name":"First school","roll":[{"key":"first-2010-01-01","name":"first","born":14610,"ids":["1"],"enrollments":[{"from":20703,"share":100,"note":"","id":"1"}],"dropped_rows":[],"earlier_keys":[],"former_ids":[]}],"calendar":{"terms":[{"span":{"from":20703,"to":20805},"weekdays":[1,2,3,4,5]}],"holidays":[{"span":{"from":20738,"to":20742},"name":"Holiday"}]},"register":{"span":{"from":20703,"to":20707},"lines":{"1":"PPPPP"}}},"second":{"name":"Second school","roll":[{"key":"second-2011-01-01","name":"second","born":14975,"ids":["1"],"enrollments":[{"from":20703,"share":100,"note":"","id":"1"}],"dropped_rows":[],"earlier_keys":[],"former_ids":[]}],"calendar":{"terms":[{"span":{"from":20703,"to":20805},"weekdays":[1,2,3,4,5]}],"holidays":[{"span":{"from":20745,"to":20749},"name":"Holiday"}]},"register":{"span":{"from":20703,"to":20707},"lines":{"1":"PPPPP"}}}},"is_sample":false,"listed":[]}
