{"applicants":[{"id":"0664a2a5fb8a08cc61917236069dbf08","name":"Dee","earned":1,"possible":2,"score":50,"band":"pass​","topics":[{"topic":"First aid","earned":1,"possible":1,"score":100},{"topic":"First  aid","earned":0,"possible":1,"score":0},{"topic":"​","earned":0,"possible":0,"score":null}]},{"id":"0664a2a5fb95c052458d0e2c2c65644b","name":"Dee​","earned":0,"possible":2,"score":0,"band":"​","topics":[{"topic":"First aid","earned":0,"possible":1,"score":0},{"topic":"First  aid","earned":0,"possible":1,"score":0},{"topic":"​","earned":0,"possible":0,"score":null}]}],"next":null}