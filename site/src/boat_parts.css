.retired { vertical-align: middle; letter-spacing: normal }

.standing { display: flex; flex-wrap: wrap; align-items: center; gap: .125rem .5rem }
.standing small { flex-basis: 100% }
