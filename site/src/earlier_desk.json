{"routes":[
{"id":1,"origin":"Singapore","destination":"Rotterdam","sea_days":26,"courier_days":3,"per_container":3000.00,"per_cubic_meter":68.00,"import_tax":21.00},
{"id":2,"origin":"Singapore","destination":"Jakarta","sea_days":2,"courier_days":1,"per_container":380.00,"per_cubic_meter":18.00,"import_tax":11.00},
{"id":3,"origin":"Singapore","destination":"Ho Chi Minh City","sea_days":3,"courier_days":1,"per_container":340.00,"per_cubic_meter":16.00,"import_tax":10.00},
{"id":4,"origin":"Singapore","destination":"Dubai","sea_days":11,"courier_days":2,"per_container":1250.00,"per_cubic_meter":42.00,"import_tax":10.00},
{"id":5,"origin":"Singapore","destination":"Sydney","sea_days":14,"courier_days":2,"per_container":1480.00,"per_cubic_meter":55.00,"import_tax":10.00},
{"id":6,"origin":"Singapore","destination":"Los Angeles","sea_days":24,"courier_days":3,"per_container":2900.00,"per_cubic_meter":82.00,"import_tax":10.00},
{"id":7,"origin":"Shanghai","destination":"Singapore","sea_days":6,"courier_days":2,"per_container":720.00,"per_cubic_meter":24.00,"import_tax":9.00},
{"id":8,"origin":"Hamburg","destination":"Singapore","sea_days":29,"courier_days":3,"per_container":1150.00,"per_cubic_meter":46.00,"import_tax":9.00}],"tariff":{"fees":[
{"id":1,"name":"Loading at the seller's","condition":"always","follows":{"leg":"loading"},"price":60.00,"basis":"shipment"},
{"id":2,"name":"Haulage to the port","condition":"full","follows":{"leg":"haulage"},"price":220.00,"basis":"unit"},
{"id":3,"name":"Pickup by van","condition":"shared","follows":{"leg":"haulage"},"price":120.00,"basis":"shipment"},
{"id":4,"name":"Export declaration","condition":"always","follows":"export_clearance","price":45.00,"basis":"shipment"},
{"id":5,"name":"Certificate of origin","condition":"always","follows":"export_clearance","price":30.00,"basis":"shipment"},
{"id":6,"name":"Origin terminal handling","condition":"full","follows":{"leg":"origin_port"},"price":215.00,"basis":"unit"},
{"id":7,"name":"Consolidation","condition":"shared","follows":{"leg":"origin_port"},"price":22.00,"basis":"unit"},
{"id":8,"name":"Lifting on","condition":"full","follows":{"leg":"lifting_on"},"price":65.00,"basis":"unit"},
{"id":9,"name":"Origin wharfage","condition":"shared","follows":{"leg":"lifting_on"},"price":6.00,"basis":"unit"},
{"id":10,"name":"Bill of lading","condition":"paper","follows":{"leg":"lifting_on"},"price":150.00,"basis":"shipment"},
{"id":11,"name":"Electronic bill of lading","condition":"electronic","follows":{"leg":"lifting_on"},"price":60.00,"basis":"shipment"},
{"id":12,"name":"Lifting off","condition":"full","follows":{"leg":"lifting_off"},"price":75.00,"basis":"unit"},
{"id":13,"name":"Arrival wharfage","condition":"shared","follows":{"leg":"lifting_off"},"price":8.00,"basis":"unit"},
{"id":14,"name":"Arrival terminal handling","condition":"full","follows":{"leg":"arrival_port"},"price":290.00,"basis":"unit"},
{"id":15,"name":"Unpacking","condition":"shared","follows":{"leg":"arrival_port"},"price":35.00,"basis":"unit"},
{"id":16,"name":"Demurrage","condition":"full","follows":{"leg":"arrival_port"},"price":110.00,"basis":"unit_day"},
{"id":17,"name":"Warehouse storage","condition":"shared","follows":{"leg":"arrival_port"},"price":6.00,"basis":"unit_day"},
{"id":18,"name":"Import declaration","condition":"always","follows":"import_clearance","price":120.00,"basis":"shipment"},
{"id":19,"name":"Haulage to the buyer","condition":"full","follows":{"leg":"delivery"},"price":380.00,"basis":"unit"},
{"id":20,"name":"Delivery by van","condition":"shared","follows":{"leg":"delivery"},"price":160.00,"basis":"shipment"},
{"id":21,"name":"Unloading at the buyer's","condition":"always","follows":{"leg":"unloading"},"price":80.00,"basis":"shipment"},
{"id":22,"name":"Courier for the papers","condition":"paper","follows":{"party":"seller"},"price":70.00,"basis":"shipment"},
{"id":23,"name":"Sending the collection","condition":"collection","follows":{"party":"seller"},"price":110.00,"basis":"shipment"},
{"id":24,"name":"Presenting the collection","condition":"collection","follows":{"party":"buyer"},"price":90.00,"basis":"shipment"},
{"id":25,"name":"Advising the credit","condition":"credit","follows":{"party":"seller"},"price":220.00,"basis":"shipment"},
{"id":26,"name":"Opening the credit","condition":"credit","follows":{"party":"buyer"},"price":350.00,"basis":"shipment"}
],"free_days":5,"basic_rate":0.10,"all_risks_rate":0.25,"inland_rate":0.04,"least_premium":40.00},"terms":[],"timings":{"days":[],"waits":[]}}
