.cursor { position: absolute; display: flex; translate: -50% -50%; padding: 2px; border-radius: 50%; color: white; background: #0d1712d0; }
.cursor:not(:focus) { opacity: 0; }
