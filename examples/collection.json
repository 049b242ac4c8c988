{"last_number":2,"plants":[
{"type":"founder","name":"Cina","nicknames":["Tjina"]},
{"type":"founder","name":"Latisail"},
{"type":"founder","name":"Dee-geo-woo-gen","nicknames":["DGWG"]},
{"type":"founder","name":"Tsai-yuan-chung"},
{"type":"founder","name":"Tangkai Rotan"},
{"type":"line","name":"T141"},
{"type":"line","name":"Peta","seed":"Cina","pollen":"Latisail"},
{"type":"line","name":"Taichung Native 1","nicknames":["TN1"],"seed":"Dee-geo-woo-gen","pollen":"Tsai-yuan-chung"},
{"type":"line","name":"IR5","seed":"Peta","pollen":"Tangkai Rotan"},
{"type":"line","name":"IR8","nicknames":["Miracle Rice"],"seed":"Peta","pollen":"Dee-geo-woo-gen"},
{"type":"line","name":"Jaya","seed":"Taichung Native 1","pollen":"T141"},
{"type":"cross","number":1,"date":"2026-09-14","seed":"IR8","pollen":"Jaya"},
{"type":"cross","number":2,"date":"2026-09-15","seed":"IR5","pollen":"Taichung Native 1"}
]}
