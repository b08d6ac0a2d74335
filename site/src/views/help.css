.help { width: 42rem }
.stack { --gap: 0.6rem }
h2 { outline: none; font-size: 1.25rem }
h3 { margin-top: 0.4rem; font-size: 0.9375rem }
ul, dl, dt, dd { margin: 0 }
.marks { display: grid; grid-template-columns: auto 1fr; gap: 0.3rem 0.6rem }
