.dragon { transition: opacity 200ms }
.earlier { opacity: 0.45 }
.later { opacity: 0.08 }
