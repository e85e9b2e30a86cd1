li + li { margin-top: 0.4rem }
