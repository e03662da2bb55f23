.extra { display: grid; gap: 0.4rem; outline: none }
.extra button { justify-self: start }
