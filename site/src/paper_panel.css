.report { display: grid; gap: 0.5rem }
.report p { margin: 0 }
