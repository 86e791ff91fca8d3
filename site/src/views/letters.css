button { justify-self: start }
p { margin: 0 }
