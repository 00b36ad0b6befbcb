.who { align-items: center; display: inline-flex; gap: 0.6rem }
.used.danger { font-weight: 700 }
