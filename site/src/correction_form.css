.alert { display: grid; gap: .375rem }
p, ul, li { margin: 0 }
ul { display: grid; gap: .25rem; padding: 0; list-style: none }
