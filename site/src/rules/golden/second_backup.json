{"stet_version":2,"warehouse":{"name":"Gate Seven Logistics FZE","address":"Warehouse 14, South Zone\nJebel Ali Free Zone, Dubai"},"accounts":[{"name":"Al Noor General Trading","address":"Al Ras, Deira, Dubai","tariff":{"free_days":7,"rates":{"steps":[{"from_age":1,"rate":2.50},{"from_age":31,"rate":4.00},{"from_age":61,"rate":6.50}]},"handling_in":18.00,"handling_out":0.60,"minimum":750.00,"vat_percent":5},"journal":[{"id":1,"date":"2026-12-14","movement":{"arrival":{"lot":"L-101","goods":"Ceylon tea","cartons":480,"per_pallet":40,"free_days":7}}},{"id":2,"date":"2027-01-06","movement":{"withdrawal":{"source":{"oldest":"Ceylon tea"},"cartons":130,"reference":"Dhow to Bosaso"}}},{"id":3,"date":"2027-01-10","movement":{"arrival":{"lot":"L-102","goods":"Air fryers","cartons":330,"per_pallet":24,"free_days":7}}},{"id":4,"date":"2027-01-26","movement":{"arrival":{"lot":"L-103","goods":"Ceylon tea","cartons":400,"per_pallet":40,"free_days":14}}},{"id":5,"date":"2027-02-04","movement":{"withdrawal":{"source":{"oldest":"Air fryers"},"cartons":100,"reference":"Truck to Muscat"}}},{"id":6,"date":"2027-02-07","movement":{"withdrawal":{"source":{"oldest":"Ceylon tea"},"cartons":185,"reference":"Dhow to Berbera"}}},{"id":7,"date":"2027-02-09","movement":{"arrival":{"lot":"L-104","goods":"Medjool dates","cartons":250,"per_pallet":60,"free_days":3,"own_rates":{"steps":[{"from_age":1,"rate":5.00},{"from_age":22,"rate":8.00}]}}}},{"id":8,"date":"2027-02-11","movement":{"service":{"name":"Relabeling in Arabic","quantity":160,"price":1.25}}},{"id":9,"date":"2027-02-17","movement":{"withdrawal":{"source":{"oldest":"Air fryers"},"cartons":132,"reference":"Container to Mombasa"}}},{"id":10,"date":"2027-02-18","movement":{"arrival":{"lot":"L-105","goods":"Solar lanterns","cartons":290,"per_pallet":36,"free_days":7}}},{"id":11,"date":"2027-02-22","movement":{"withdrawal":{"source":{"oldest":"Ceylon tea"},"cartons":240,"reference":"Container to Umm Qasr"}}},{"id":12,"date":"2027-02-27","movement":{"withdrawal":{"source":{"lot":7},"cartons":70,"reference":"Air freight to Almaty"}}}],"issued":[{"month":"2026-12","on":"2027-01-01","tariff":{"free_days":7,"rates":{"steps":[{"from_age":1,"rate":2.50},{"from_age":31,"rate":4.00},{"from_age":61,"rate":6.50}]},"handling_in":18.00,"handling_out":0.60,"minimum":750.00,"vat_percent":5},"parties":{"from":{"name":"Gate Seven Logistics FZE","address":"Warehouse 14, South Zone\nJebel Ali Free Zone, Dubai"},"to":{"name":"Al Noor General Trading","address":"Al Ras, Deira, Dubai"}}},{"month":"2027-01","on":"2027-02-01","tariff":{"free_days":7,"rates":{"steps":[{"from_age":1,"rate":2.50},{"from_age":31,"rate":4.00},{"from_age":61,"rate":6.50}]},"handling_in":18.00,"handling_out":0.60,"minimum":750.00,"vat_percent":5},"parties":{"from":{"name":"Gate Seven Logistics FZE","address":"Warehouse 14, South Zone\nJebel Ali Free Zone, Dubai"},"to":{"name":"Al Noor General Trading","address":"Al Ras, Deira, Dubai"}}}],"reopened":[]},{"name":"Zanzibar Spice Company","address":"Stone Town, Zanzibar","tariff":{"free_days":7,"rates":{"steps":[{"from_age":1,"rate":2.50},{"from_age":31,"rate":4.00},{"from_age":61,"rate":6.50}]},"handling_in":18.00,"handling_out":0.60,"minimum":750.00,"vat_percent":5},"journal":[{"id":1,"date":"2027-02-05","movement":{"arrival":{"lot":"Z-1","goods":"Cloves","cartons":130,"per_pallet":50,"free_days":7}}},{"id":2,"date":"2027-02-15","movement":{"service":{"name":"Shrink-wrapping","quantity":3,"price":22.00}}},{"id":3,"date":"2027-02-20","movement":{"withdrawal":{"source":{"oldest":"Cloves"},"cartons":78,"reference":"Courier to Kochi"}}}],"issued":[],"reopened":[]}]}
