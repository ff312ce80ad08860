.doubtful-word { font-size: 1.4rem; letter-spacing: 0.2em }
form { flex: 1 1 22rem }
