li + li { margin-top: 0.4rem }
h2 { outline: none }
