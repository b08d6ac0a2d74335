.cue-fields { display: flex; flex: 1 1 24rem; flex-wrap: wrap; align-items: center; gap: 0.4rem 0.75rem; min-width: 0 }
label { display: flex; flex: 20 1 14rem; align-items: center; gap: 0.4rem }
select { flex: 1; width: 0; text-overflow: ellipsis }
.wait { flex: 1 1 13rem }
