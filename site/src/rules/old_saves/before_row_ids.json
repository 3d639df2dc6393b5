{"folders":{"first":{"name":"First school","roll":[{"key":"dee-2016-03-14","name":"Dee","born":16874,"ids":["a"],"enrollments":[{"from":20703,"to":20704,"share":100,"note":""}],"earlier_keys":[]},{"key":"zed-2016-01-01","name":"Zed","born":16801,"ids":["z"],"enrollments":[{"from":20703,"share":100,"note":""}],"earlier_keys":[]}],"calendar":{"terms":[{"span":{"from":20703,"to":20805},"weekdays":[1,2,3,4,5]}],"holidays":[]},"register":{"span":{"from":20703,"to":20705},"lines":{"a":"PP.","z":"PPP"}}},"second":{"name":"Second school","roll":[{"key":"yan-2015-01-01","name":"Yan","born":16436,"ids":["y"],"enrollments":[{"from":20703,"share":100,"note":""}],"earlier_keys":[]}],"calendar":{"terms":[{"span":{"from":20703,"to":20805},"weekdays":[1,2,3,4,5]}],"holidays":[]},"register":{"span":{"from":20703,"to":20703},"lines":{"y":"P"}}}},"is_sample":false}
