.participants li div { display: grid; min-width: 0 }
.participants strong { font-weight: 600 }
