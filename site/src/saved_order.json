{"title":"Stripes","chart":{"dyes":[{"name":"Red","rgb":{"red":200,"green":0,"blue":0}},{"name":"Blue","rgb":{"red":0,"green":0,"blue":200}},{"name":"Gold","rgb":{"red":200,"green":160,"blue":0}}],"width":10,"rows":["AAAAAAAAAAAAAA==","AAAAAAAAAAAAAA==","AAAAAAAAAAAAAA==","AAAAAAAAAAAAAA==","AAAAAAAAAAAAAA==","AAAAAAAAAAAAAA==","AAAAAAAAAAAAAA==","AAAAAAAAAAAAAA==","AAAAAAAAAAAAAA==","AAAAAAAAAAAAAA==","AQEBAQEBAQEBAQ==","AQEBAQEBAQEBAQ==","AQEBAQEBAQEBAQ==","AQEBAQEBAQEBAQ==","AQEBAQEBAQEBAQ==","AQEBAQEBAQEBAQ==","AQEBAQEBAQEBAQ==","AQEBAQEBAQEBAQ==","AAAAAAAAAAAAAA==","AAAAAAAAAAAAAA==","AAAAAAAAAAAAAA==","AAAAAAAAAAAAAA==","AAAAAAAAAAAAAA==","AAAAAAAAAAAAAA==","AAAAAAAAAAAAAA==","AAAAAAAAAAAAAA==","AAAAAAAAAAAAAA==","AAAAAAAAAAAAAA==","AAAAAAAAAAAAAA==","AAAAAAAAAAAAAA==","AAEBAQEBAQEBAQ==","AAEBAQEBAQEBAQ==","AAEBAQEBAQEBAQ==","AAEBAQEBAQEBAQ==","AAEBAQEBAQEBAQ==","AAEBAQEBAQEBAQ==","AAAAAAAAAAAAAA==","AAAAAAAAAAAAAA==","AAAAAAAAAAAAAA==","AAAAAAAAAAAAAA==","AAAAAAAAAAAAAA==","AAAAAAAAAAAAAA==","AAAAAAAAAAAAAA==","AAAAAAAAAAAAAA==","AAAAAAAAAAAAAA==","AAAAAAAAAAAAAA==","AAAAAAAAAAAAAA==","AAAAAAAAAAAAAA==","AAAAAAAAAAAAAA==","AAAAAAAAAAAAAA==","AAAAAAAAAAAAAA==","AAAAAAAAAAAAAA==","AAAAAAAAAAAAAA==","AAAAAAAAAAAAAA==","AAAAAAAAAAAAAA==","AAAAAAAAAAAAAA==","AAAAAAAAAAAAAA==","AAAAAAAAAAAAAA==","AAAAAAAAAAAAAA==","AAAAAAAAAAAAAA=="]},"wool":[[{"grams":150},{"grams":100}],[{"grams":80}],[]],"woven":40,"weighed_at":0,"per_knot":500.00,"look_back":120,"own_yarn":[[0,510.00]],"weighings":[[0,{"rows":40,"batch":0,"grams":4}]],"at_start":{"wool":[[],[],[]],"woven":0,"weighed_at":0,"per_knot":500.00,"look_back":120,"own_yarn":[],"weighings":[]}}