{"menu":{"questions":[{"id":1,"name":"Topic","blocks":[{"id":1,"kind":"phrase","rule":"ignored","length":16,"words":"Farm advice line."},{"id":2,"kind":"phrase","rule":"counted","length":34,"words":"For pests, press 1. For planting, press 2."},{"id":3,"kind":"window","rule":"counted","length":20,"words":""}],"choices":[{"phone_key":"one","meaning":"Pests","next":2},{"phone_key":"two","meaning":"Planting","next":3}],"otherwise":2,"starts_fresh":false},{"id":2,"name":"Crop with pests","blocks":[{"id":1,"kind":"phrase","rule":"remembered","length":14,"words":"Which crop is it?"},{"id":2,"kind":"phrase","rule":"counted","length":32,"words":"For maize, press 1. For beans, press 2."},{"id":3,"kind":"window","rule":"counted","length":30,"words":""},{"id":4,"kind":"warning","rule":"ignored","length":30,"words":"Always wear gloves and a mask to spray."}],"choices":[{"phone_key":"one","meaning":"Maize","next":4},{"phone_key":"two","meaning":"Beans","next":5}],"otherwise":2,"starts_fresh":false},{"id":3,"name":"Crop to plant","blocks":[{"id":1,"kind":"phrase","rule":"remembered","length":14,"words":"Which crop is it?"},{"id":2,"kind":"phrase","rule":"counted","length":32,"words":"For maize, press 1. For beans, press 2."},{"id":3,"kind":"window","rule":"counted","length":30,"words":""}],"choices":[{"phone_key":"one","meaning":"Maize","next":6},{"phone_key":"two","meaning":"Beans","next":7}],"otherwise":3,"starts_fresh":false},{"id":4,"name":"Maize pests","blocks":[{"id":1,"kind":"silence","rule":"ignored","length":5,"words":""},{"id":2,"kind":"phrase","rule":"ignored","length":45,"words":"Look for armyworm in the youngest maize leaves, twice a week."}],"choices":[],"starts_fresh":false},{"id":5,"name":"Bean pests","blocks":[{"id":1,"kind":"silence","rule":"ignored","length":5,"words":""},{"id":2,"kind":"phrase","rule":"ignored","length":45,"words":"Heap soil around the bean stems to help them survive bean fly."}],"choices":[],"starts_fresh":false},{"id":6,"name":"Planting maize","blocks":[{"id":1,"kind":"silence","rule":"ignored","length":5,"words":""},{"id":2,"kind":"phrase","rule":"ignored","length":45,"words":"Sow maize once the rain has soaked a hand's depth of soil."}],"choices":[],"starts_fresh":false},{"id":7,"name":"Planting beans","blocks":[{"id":1,"kind":"silence","rule":"ignored","length":5,"words":""},{"id":2,"kind":"phrase","rule":"ignored","length":45,"words":"Sow beans in moist soil, where no beans grew last season."}],"choices":[],"starts_fresh":false}]},"callers":[{"id":1,"name":"Hesitant Amina","delay":4,"presses":[{"id":1,"phone_key":"one","heard":66},{"id":2,"phone_key":"two","heard":120}],"goal":5},{"id":2,"name":"Hasty Joseph","delay":3,"presses":[{"id":1,"phone_key":"one","heard":30},{"id":2,"phone_key":"one","heard":34},{"id":3,"phone_key":"two","heard":76}],"goal":5},{"id":3,"name":"Regular Wanjiru","delay":1,"presses":[{"id":1,"phone_key":"two","heard":6},{"id":2,"phone_key":"two","heard":22}],"goal":7},{"id":4,"name":"Steady Grace","delay":2,"presses":[{"id":1,"phone_key":"two","heard":55},{"id":2,"phone_key":"one","heard":108}],"goal":6}]}