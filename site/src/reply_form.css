.send { justify-content: space-between }
