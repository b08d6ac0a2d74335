.call-limit { display: grid; grid-template-columns: minmax(0, 1fr) auto; align-items: center; gap: 0.4rem }
