.call { display: grid; font-weight: 600; line-height: 1.2 }
.hint { font-size: 0.85em; font-weight: 400 }
