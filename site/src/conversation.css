.participants li div { display: grid; min-width: 0; overflow-wrap: anywhere }
.participants strong { font-weight: 600 }
.send { justify-content: space-between }
