{"stet_version":3,"warehouse":{"name":"Dock Nine","address":""},"accounts":[{"name":"Muscat Marine","address":"","tariff":{"free_days":7,"rates":{"steps":[{"from_age":1,"rate":2.50},{"from_age":31,"rate":4.00},{"from_age":61,"rate":6.50}]},"handling_in":18.00,"handling_out":0.60,"minimum":750.00,"vat_percent":5},"journal":[{"id":1,"date":"2027-01-01","movement":{"arrival":{"lot":"A","goods":"تمر مجهول","cartons":400,"per_pallet":40,"free_days":7}}},{"id":2,"date":"2027-01-10","movement":{"arrival":{"lot":"B","goods":"\u200fتمر مجهول","cartons":400,"per_pallet":40,"free_days":7}}},{"id":3,"date":"2027-01-20","movement":{"withdrawal":{"source":{"oldest":"\u200fتمر مجهول"},"cartons":400,"reference":""}}}],"issued":[],"reopened":[],"corrections":[],"notes":[],"totals":[]}]}
