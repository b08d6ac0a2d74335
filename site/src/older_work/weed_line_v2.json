{"menu":{"stet_version":2,"questions":[{"id":1,"name":"Crop","blocks":[{"id":1,"kind":"phrase","rule":"counted","length":40,"words":""},{"id":2,"kind":"window","rule":"counted","length":30,"words":""}],"choices":[{"phone_key":"one","meaning":"Maize","next":2}],"otherwise":1,"starts_fresh":false,"is_advice":false},{"id":2,"name":"Problem","blocks":[{"id":1,"kind":"phrase","rule":"counted","length":40,"words":""},{"id":2,"kind":"window","rule":"counted","length":30,"words":""}],"choices":[{"phone_key":"two","meaning":"Weeds","next":3}],"starts_fresh":false,"is_advice":false},{"id":3,"name":"Weed advice","blocks":[{"id":1,"kind":"phrase","rule":"ignored","length":50,"words":""}],"choices":[],"starts_fresh":false,"is_advice":true}]},"callers":[{"id":1,"name":"Farmer","delay":0,"presses":[{"id":1,"phone_key":"one","heard":50},{"id":2,"phone_key":"two","heard":100}],"goal":3}]}