{"stet_version":3,"warehouse":{"name":"Dock Nine","address":""},"accounts":[{"name":"Muscat Marine","address":"","tariff":{"free_days":7,"rates":{"steps":[{"from_age":1,"rate":2.50},{"from_age":31,"rate":4.00},{"from_age":61,"rate":6.50}]},"handling_in":18.00,"handling_out":0.60,"minimum":750.00,"vat_percent":5},"journal":[{"id":1,"date":"2027-01-01","movement":{"arrival":{"lot":"A","goods":"Tea","cartons":400,"per_pallet":40,"free_days":7}}}],"issued":[{"month":"2027-02","on":"2027-03-01","tariff":{"free_days":7,"rates":{"steps":[{"from_age":1,"rate":2.50},{"from_age":31,"rate":4.00},{"from_age":61,"rate":6.50}]},"handling_in":18.00,"handling_out":0.60,"minimum":750.00,"vat_percent":5},"parties":{"from":{"name":"Dock Nine","address":""},"to":{"name":"Muscat Marine","address":""}},"as_of":0}],"reopened":["2027-01"],"corrections":[{"id":1,"was":{"id":1,"date":"2027-02-01","movement":{"arrival":{"lot":"A","goods":"Tea","cartons":400,"per_pallet":40,"free_days":7}}}}],"notes":[{"month":"2027-01","amount":834.75,"on":"2027-03-01","reason":"The first date was right","parties":{"from":{"name":"Dock Nine","address":""},"to":{"name":"Muscat Marine","address":""}},"as_of":1},{"month":"2027-02","amount":388.50,"on":"2027-03-01","reason":"The first date was right","parties":{"from":{"name":"Dock Nine","address":""},"to":{"name":"Muscat Marine","address":""}},"as_of":1}],"totals":[787.50]}]}
