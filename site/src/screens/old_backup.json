{"register":{"lists":[{"name":"Gardeners","owner":"Seed Club"}],"renters":[{"name":"Acme","contact":""},{"name":"Bolt","contact":""},{"name":"Cobb","contact":""}],"mailboxes":[{"keeper":"Keeper 1","street":"1 Elm St","town":"Lima, OH","is_open":true},{"keeper":"Keeper 2","street":"2 Elm St","town":"Lima, OH","is_open":true},{"keeper":"Keeper 3","street":"3 Elm St","town":"Lima, OH","is_open":true},{"keeper":"Keeper 4","street":"4 Elm St","town":"Lima, OH","is_open":true},{"keeper":"Keeper 5","street":"5 Elm St","town":"Lima, OH","is_open":true}],"decoys":[{"name":"Adele Abernack","list":0,"mailbox":0},{"name":"Marlon Pettibone","list":0,"mailbox":1},{"name":"Delia Ellsworth","list":0,"mailbox":2},{"name":"Quentin Valdane","list":0,"mailbox":3},{"name":"Gilda Larkspur","list":0,"mailbox":4},{"name":"Wallace Brandvold","list":0,"mailbox":0}],"rentals":[{"list":0,"agreement":{"renter":0,"starts":"2026-10-01","ends":"2026-12-31","mail_dates":["2026-10-15"]},"decoys":[0,1,2]},{"list":0,"agreement":{"renter":1,"starts":"2026-10-01","ends":"2026-12-31","mail_dates":["2026-10-15"]},"decoys":[0,3,4]},{"list":0,"agreement":{"renter":2,"starts":"2026-10-01","ends":"2026-12-31","mail_dates":["2026-10-15"]},"decoys":[1,3,5]}],"mailings":[],"next_mailing":1},"is_sample":false}
