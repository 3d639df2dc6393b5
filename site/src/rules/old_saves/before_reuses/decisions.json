{"answers":[],"settlements":{"c1158dcc0e16f6f9":{"plan":{"stays":[{"side":"first","span":{"from":20703,"to":20728},"share":100},{"side":"second","span":{"from":20731,"to":20805},"share":100}]},"note":"","recorded":[{"side":"first","span":{"from":20703,"to":20763},"share":100},{"side":"second","span":{"from":20731,"to":20805},"share":100}],"proposal":[{"side":"first","span":{"from":20703,"to":20728},"share":100},{"side":"second","span":{"from":20731,"to":20805},"share":100}],"is_renewal":false,"is_withdrawn":false},"30dc27c1139bdb1f":{"plan":{"stays":[{"side":"first","span":{"from":20705,"to":20720},"share":100}]},"note":"","recorded":[],"proposal":[{"side":"first","span":{"from":20705,"to":20720},"share":100}],"is_renewal":false,"is_withdrawn":false},"1f73e86a306623ec":{"plan":{"stays":[{"side":"first","span":{"from":20703,"to":20728},"share":100}]},"note":"","recorded":[],"proposal":[{"side":"first","span":{"from":20703,"to":20728},"share":100}],"is_renewal":false,"is_withdrawn":false}},"explanations":{"30dc27c1139bdb1f":{"outcome":"moved_away","details":"The new district asked for records.","by":"Jo Clerk","written":20878,"last_seen":20720,"has_lapsed":false}}}
