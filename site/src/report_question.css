.question { display: grid; gap: .5rem }
.question > * { margin: 0 }
