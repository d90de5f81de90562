{"bundles":[
  {"number":1,"date":"2027-01-04","new_versions":[
    {"exhibit":1,"sha256":"55ee437e9a80f09d3e3bcbf8657877cdd7d2a4b9757668fdef6c71619c572c95",
      "views":[{"shown":[]},{"shown":[]},{"shown":[]}]},
    {"exhibit":2,"sha256":"b1ac3723f58d889198ddb3ad1aeba5b15b07dc606cafda76eb2d8f61717e2230",
      "views":[{"shown":[]}]}
  ],"deliveries":[
    {"to":{"number":1,"name":"Mei Chen","audience":"lawyers"},"updates":[
      {"exhibit":1,"recalls":[],"sent":{"version":1,"pages":[1,2,3],"is_replacement":false}},
      {"exhibit":2,"recalls":[],"sent":{"version":1,"pages":[1],"is_replacement":false}}]},
    {"to":{"number":2,"name":"Inquiry website","audience":"public"},"updates":[
      {"exhibit":1,"recalls":[],"sent":{"version":1,"pages":[1,2,3],"is_replacement":false}},
      {"exhibit":2,"recalls":[],"sent":{"version":1,"pages":[1],"is_replacement":false}}]},
    {"to":{"number":3,"name":"Harbour Times","audience":"public"},"updates":[
      {"exhibit":1,"recalls":[],"sent":{"version":1,"pages":[1,2,3],"is_replacement":false}},
      {"exhibit":2,"recalls":[],"sent":{"version":1,"pages":[1],"is_replacement":false}}]}]},
  {"number":2,"date":"2027-02-01","new_versions":[
    {"exhibit":1,"sha256":"55ee437e9a80f09d3e3bcbf8657877cdd7d2a4b9757668fdef6c71619c572c95",
      "views":[{"shown":[{"start":11,"end":15},{"start":16,"end":23}]},{"shown":[]},"withheld"]},
    {"exhibit":2,"sha256":"b1ac3723f58d889198ddb3ad1aeba5b15b07dc606cafda76eb2d8f61717e2230",
      "views":[{"shown":[{"start":7,"end":11},{"start":12,"end":19}]}]}
  ],"deliveries":[
    {"to":{"number":2,"name":"Inquiry website","audience":"public"},"updates":[
      {"exhibit":1,"recalls":[{"page":1,"bundle":1},{"page":3,"bundle":1}],"sent":{"version":2,"pages":[1,3],"is_replacement":true}},
      {"exhibit":2,"recalls":[{"page":1,"bundle":1}],"sent":{"version":2,"pages":[1],"is_replacement":true}}]},
    {"to":{"number":3,"name":"Harbour Times","audience":"public"},"updates":[
      {"exhibit":1,"recalls":[{"page":1,"bundle":1},{"page":3,"bundle":1}],"sent":{"version":2,"pages":[1,3],"is_replacement":true}},
      {"exhibit":2,"recalls":[{"page":1,"bundle":1}],"sent":{"version":2,"pages":[1],"is_replacement":true}}]}]},
  {"number":3,"date":"2027-02-22","new_versions":[
    {"exhibit":1,"sha256":"55ee437e9a80f09d3e3bcbf8657877cdd7d2a4b9757668fdef6c71619c572c95",
      "views":[{"shown":[]},{"shown":[{"start":7,"end":10},{"start":11,"end":17}]},{"shown":[]}]},
    {"exhibit":1,"sha256":"55ee437e9a80f09d3e3bcbf8657877cdd7d2a4b9757668fdef6c71619c572c95",
      "views":[{"shown":[{"start":11,"end":15},{"start":16,"end":23}]},{"shown":[{"start":7,"end":10},{"start":11,"end":17}]},"withheld"]},
    {"exhibit":2,"sha256":"b1ac3723f58d889198ddb3ad1aeba5b15b07dc606cafda76eb2d8f61717e2230",
      "views":[{"shown":[{"start":41,"end":44},{"start":45,"end":51}]}]},
    {"exhibit":2,"sha256":"b1ac3723f58d889198ddb3ad1aeba5b15b07dc606cafda76eb2d8f61717e2230",
      "views":[{"shown":[{"start":7,"end":11},{"start":12,"end":19},{"start":41,"end":44},{"start":45,"end":51}]}]}
  ],"deliveries":[
    {"to":{"number":1,"name":"Mei Chen","audience":"lawyers"},"updates":[
      {"exhibit":1,"recalls":[{"page":2,"bundle":1}],"sent":{"version":3,"pages":[2],"is_replacement":true}},
      {"exhibit":2,"recalls":[{"page":1,"bundle":1}],"sent":{"version":3,"pages":[1],"is_replacement":true}}]},
    {"to":{"number":2,"name":"Inquiry website","audience":"public"},"updates":[
      {"exhibit":1,"recalls":[{"page":2,"bundle":1}],"sent":{"version":4,"pages":[2],"is_replacement":true}},
      {"exhibit":2,"recalls":[{"page":1,"bundle":2}],"sent":{"version":4,"pages":[1],"is_replacement":true}}]},
    {"to":{"number":3,"name":"Harbour Times","audience":"public"},"updates":[
      {"exhibit":1,"recalls":[{"page":2,"bundle":1}],"sent":{"version":4,"pages":[2],"is_replacement":true}},
      {"exhibit":2,"recalls":[{"page":1,"bundle":2}],"sent":{"version":4,"pages":[1],"is_replacement":true}}]}]}]}
