{"title":"Closed","closed_at":"2027-01-09T12:59:52.475Z","teachers":3,"applicants":2,"bands":[{"name":"pass","min_score":80,"applicants":0},{"name":"pass​","min_score":50,"applicants":1},{"name":"​","min_score":0,"applicants":1}],"topics":[{"topic":"First aid","possible":1,"average_score":50},{"topic":"First  aid","possible":1,"average_score":0},{"topic":"​","possible":0,"average_score":null}],"needs_rewriting":[{"number":3,"topic":"​","prompt":"Three","verdict":"divided","agreed":[],"undecided":[["a","b"]]}]}